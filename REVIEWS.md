# Reviews

## 8 January 2027, of 9e9a8e3

I drove the built page in Chromium, with its real workers, and compared it with a separate model that shares only its weather. Over 124 random settings, the cards, running costs, covers, both tables, odds, deadlines, answers and suggestions all agreed. (A first run stalled for a reason that I didn't find. The same settings then ran through.)

I also tried double clicks, two Undos, two tabs, reloading, Back, old and broken saves, a worker that can't load, sorting, dragging off the charts, widths from 320 to 1,440 px, turning a phone, printing, and a list of 378 repairs. The slowest odds took about 4 seconds. I found one bug.

### Bug: frost spares new stone on a frosted course, so its repair stays light

**Input.** From the opening settings, set "Run of weather" to 10, "No work below" to 10 °C and "A light repair from" to 75%. Give Plan A a start of 12 Sep, one mason, no covers and NHL 5. Choose "Whole year", and watch course 9.

- On 15 Nov it has 4 of its 12 m, and is frosted at 78% cured. That's rightly a light repair.
- On 12 Apr the mason lays 4 m more of it.
- On 21 Apr there's a frost of −0.7 °C. That new mortar is 20% cured, and uncovered.

**The right answer.** Course 9 is tender from 12 Apr, is damaged on 21 Apr, and then needs a whole repair, of 4 days. README.md says that a course "is as tender as its newest mortar", and the page's own rules say the same. SPEC.md says that a course is damaged exactly when frost finds it tender and uncovered. A light repair is only for a course that's at least 75% cured on the night of its frost.

**What it did.** Course 9 reads "rake out" throughout, and never glows again. 21 Apr has no row in the list, and adds nothing to the cost. The course's only repair is "2 light, £540", and the card has 40 days and £10,440. That's at least 2 days and £480 too little.

It's rare. It took a long pause in the laying, and I found no case with the other estimates as they open. At "Never" the course already has a whole repair, and the ticket says that those figures must stay as they are.

### For the owner to decide

1. **Should a safe start need the wall to be hard by 30 July?** Give Plan A lime putty and 36 covers, and set "Lime putty needs" to 60 days and "Full speed from" to 25 °C. Its card says "28 days to spare" before a last safe start of 29 Oct, yet the odds count that same year as bad. The card does also say "not hard by 30 Jul".
2. **Should a one-day repair be called light?** This is README.md's open question. With four masons and the dial at 50%, Plan A's four repairs each read "1 light, £1,008", which is a whole repair's price.
3. **Should she be warned that light repairs can raise a total?** README.md says so, but the page doesn't. In mild run 1, give Plan A 14 m and one mason, and turn off "Leave repairs until 1 May". It takes 106 days and £27,380 at "Never", but 110 days and £28,452 at 50%.
4. **Should she be told when her save can't be read?** If it's cut short, or has one number out of range, the page opens with the opening settings and says nothing. I could only cause that by editing the save.
5. **Does printing matter?** Without the browser's "Background graphics", the marks for frosted and good years print blank. The figures and the whole rake-out list do print.
