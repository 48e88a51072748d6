# Reviews

## 8 January 2027, of 9e9a8e3

I drove the built page in Chromium, with its real workers, and compared it with a separate model that shares only its weather. Over 124 random settings, the cards, running costs, covers, both tables, odds, deadlines, answers and suggestions all agreed. (A first run stalled for a reason that I didn't find. The same settings then ran through.)

I also tried double clicks, two Undos, two tabs, reloading, Back, old and broken saves, a worker that can't load, sorting, dragging off the charts, widths from 320 to 1,440 px, turning a phone, printing, and a list of 378 repairs. The slowest odds took about 4 seconds. I found one bug.

### Bug: frost spares new stone on a frosted course, so its repair stays light

**Input.** From the opening settings, set "Run of weather" to 10, "No work below" to 10 °C and "A light repair from" to 75%. Give Plan A a start of 12 Sep, one mason, no covers and NHL 5. Choose "Whole year", and watch course 9.

- On 15 Nov it has 4 of its 12 m, and is frosted at 78% cured. That's rightly a light repair.
- On 12 Apr the mason lays 4 m more of it.
- On 21 Apr there's a frost of −0.7 °C. That new mortar is 20% cured, and uncovered.

**The right answer.** Course 9 is tender from 12 Apr, is damaged on 21 Apr, and then needs a whole repair, of 4 days. README.md says that a course "is as tender as its newest mortar", and the page's own rules say the same. SPEC.md says that a course is damaged exactly when frost finds it tender and uncovered. A light repair is only for a course that's at least 75% cured on the night of its frost.

**What it did.** Course 9 reads "rake out" throughout, and never glows again. 21 Apr has no row in the list, and adds nothing to the cost. The course's only repair is "2 light, £540", and the card has 40 days and £10,440. That's at least 2 days and £480 too little.

It's rare. It took a long pause in the laying, and I found no case with the other estimates as they open. At "Never" the course already has a whole repair, and the ticket says that those figures must stay as they are.

### For the owner to decide

1. **Should a safe start need the wall to be hard by 30 July?** Give Plan A lime putty and 36 covers, and set "Lime putty needs" to 60 days and "Full speed from" to 25 °C. Its card says "28 days to spare" before a last safe start of 29 Oct, yet the odds count that same year as bad. The card does also say "not hard by 30 Jul".
2. **Should a one-day repair be called light?** This is README.md's open question. With four masons and the dial at 50%, Plan A's four repairs each read "1 light, £1,008", which is a whole repair's price.
3. **Should she be warned that light repairs can raise a total?** README.md says so, but the page doesn't. In mild run 1, give Plan A 14 m and one mason, and turn off "Leave repairs until 1 May". It takes 106 days and £27,380 at "Never", but 110 days and £28,452 at 50%.
4. **Should she be told when her save can't be read?** If it's cut short, or has one number out of range, the page opens with the opening settings and says nothing. I could only cause that by editing the save.
5. **Does printing matter?** Without the browser's "Background graphics", the marks for frosted and good years print blank. The figures and the whole rake-out list do print.

## 8 January 2027, a second look, of de96786

The review above checked the figures, so I looked at how the built page is handled, in Chromium. I tried touch (emulated, with no real phone), repeated presses at one spot, the keyboard alone, Play during changes, full and blocked storage, large text, forced colors, and the largest wall beside the smallest. I found two bugs, and neither is in the model.

I also looked for that review's stall, with 662 dial changes in 78 bursts, timed to interrupt the workers. The odds and advice always followed within about 3 seconds, and matched a fresh load on the 19 occasions that I compared them. They also survived freezing the tab. The only stall that I could cause is question 1 below, and I don't know that it's the same one.

### Bug 1: scrolling by finger overwrites her settings

**Input.** On a touch screen of 390 × 844 px, set "A mason costs" to £180, which prices Plan A at £13,164. Then scroll on down the page with a straight upward swipe that happens to begin on that dial's track, near its right end and well away from its knob.

**The right answer.** The page scrolls, and the wage stays at £180. She has only scrolled. README.md says to put your own numbers in, and that "the browser keeps your settings".

**What it did.** The page scrolled, and the wage became £440, so Plan A costs £29,804. There's no notice and no Undo, and it's still £440 after a reload. The same swipe on "Start date" moved Plan A from 26 Sep to 26 Mar, and its answer from "Not like this" to "It's a gamble". "Length", "Crew" and her risk changed too when I swiped on them. A swipe over the charts moved the day on show, from 19 Oct to 30 Dec.

It's hard to avoid, since there are 29 dials and each track spans two thirds of the screen. I scrolled from top to bottom 20 times, with swipes that began at random in the lower middle of the screen, and 18 of those passes changed at least one saved setting. A bare slider does the same in Chromium, but here it replaces her only copy of a number as the dial scrolls away.

### Bug 2: the estimates move under the pointer, so a second press changes a different one

**Input.** From the opening settings, in a window of 1,440 × 900 px, press "All figures are estimates. See the rules". Click the + of "Full speed from" twice, without moving the mouse. The clicks can be over a second apart.

**The right answer.** "Full speed from" is 17 °C, and nothing else has changed. Plan A costs £18,054 and Plan B £12,186, with last safe starts of 11 and 23 Sep. README.md means the page not to "jump as a dial turns".

**What it did.** The first click moved all the estimates down by 42 px, and the second landed on the + of "Curing stops at". That was saved as 5 °C, with "Full speed from" at 16 °C. The plans cost £18,072 and £12,798, with last safe starts of 10 and 22 Sep.

It isn't only that dial or that width. At 820 × 1,180 px, with "NHL 3.5 needs" in the middle of the screen, the sixth tap on its − shortened "Lime putty needs" instead. At 390 px, one tap on the + of "Full speed from" moved that dial by 118 px.

### For the owner to decide

1. **Should the odds give up on a worker that's slow to load?** If its request fails, the page does the work itself. But when I left the request hanging, as a weak signal might, the page said "Working out…" for the 70 seconds that I watched, even after another change. The odds came as soon as the request was answered.
2. **Does "no server" mean that it should open from a file?** Opening site/dist/index.html gives only "This page doesn't run from a file. Put it on a web server." It doesn't load from a folder within a site either, as it's built now. README.md says "It needs no server", and mentions neither.
3. **Should the working days read "at least" when the cost does?** Give Plan A 30 m, 16 courses, one mason and lime putty. Its card has "at least £47,670" and is off site "After July", but gives a plain 190 days, though next autumn's frosts could add to both.
4. **Should "Clear 4 snaps" have an Undo?** One press drops them all for good. Copying a plan, restoring the estimates and taking a suggestion can each be undone.
