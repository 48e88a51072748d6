# Lime Work Before Frost

Should a mason take on one more lime-mortared wall this autumn, or leave it until spring? This page plays two plans through the same made-up year, and shows which courses will still be tender when the frost comes. It then tries each plan in all sixty years that it can make, and advises by the odds.

Every number in it is an invented estimate. It's for thinking with, and isn't a forecast or a specification.

## Run it

With Stet installed, run this in the project's folder, and open the address that it prints.

    stet run --watch

To publish it, run `stet release`, and put the files from site/dist at the top of any web host. It needs no server of its own, but it doesn't open from a file, or from a folder within a site.

## From the opening settings to a decision

The page opens on two plans for the same 12 m wall, both starting on 26 September. Plan A has NHL 3.5 mortar and 6 frost covers, and Plan B has the quicker NHL 5 and 12 covers. If you've used the page before, press "Start over" and then "Reset everything".

1. Read the two cards. Plan A says "Rake out courses 4–10", and takes 32 days and £17,004. Plan B has "No frost damage", and takes 18 days and £9,858.
2. Drag the calendar to 4 Nov. Mortar glows while it's tender, and seven of Plan A's courses turn pink in that night's frost. The charts give the day's weather and curing, the covers in use and the cost so far.
3. Press "Harsh". Now Plan B loses courses 4–8 too, so one year isn't enough to go by.
4. Scroll to "The odds". Plan A is frosted in 41 of the sixty years, and Plan B in 27, while "Bad years I can stand" is 6. So the answers below are "Not like this" and "It's a gamble".
5. Under Plan A's answer, press "Start on 25 Aug". It's now frosted in just 5 years, at an average cost of £9,436, and the answer is "Take it on".

For a wall of your own, set each plan's start, size, crew, mortar and covers, and put your own numbers in under "Rules and estimates". Press a week's snowflake to drop a cold snap on it, or a mark in the odds to put that year on show. Further down are both plans in every season, and the list of courses to rake out.

## The rules

### The weather

- A year is 52 weeks, from 1 August to 30 July. There are 20 runs of weather in each of three seasons, and these **sixty years** count equally.
- A cold snap chills its own week by the chosen depth, in all sixty years, and changes nothing else.
- Both plans, and every suggested change, face identical weather and share the estimates.

### Laying and curing

- The crew lays from the ground up, on working days that aren't too cold. A working week counts from the plan's start. A card's "begun" is the day of the first stone, which the cold can put long after the start.
- A course is **tender** from its first stone, and is as tender as its newest mortar. It's **hard** once that mortar has collected the curing days that its kind needs.
- A day's worth of curing rises in a straight line between the two curing temperatures, and a dry day gives a share of that.
- A part-built course counts as a whole one for its covers and its repair, but the wall isn't up until that course is complete.

### Frost and covers

- A course is damaged exactly when frost finds it tender and uncovered.
- A cover protects one stretch of one course from any frost, and doesn't speed its curing. It never protects two places at once, and a course is covered from end to end or not at all.
- On cold nights, even on days off, covers go to the highest tender courses first, for as long as the stock lasts.
- A card says "No frost damage" only if the wall loses no course, and is all laid and hard by 30 July. If it's undamaged but not hard, it has "No damage yet".

### Repairs

- Each time that a course is damaged, it needs one repair. Repairs begin once the wall is up, from the lowest course, and wait for 1 May unless the plan says otherwise.
- A **whole repair** takes the days that the crew needs to repoint the course, rounded up.
- A **light repair** is enough if, on the night of its frost, the course is complete and at least as cured as "A light repair from", going by the percentage in the rake-out list. It takes half a whole repair's days, rounded down but at least one, and is called light even when that saves nothing.
- That dial runs from 50% to "Never", where it opens. It never changes a last safe start, a deadline or the kind of any year.
- A light repair never takes longer or costs more than a whole one. A plan's total can still rise, since finishing sooner can put new pointing in the way of another frost.
- A part-built course's whole repair takes in whatever is laid on it meanwhile. Such stone doesn't count as tender, so it needs no covers, and a later frost adds nothing. No stone is ever laid on a course that awaits a light repair.
- New pointing is tender from its first day. If it's frosted part-way through either kind of repair, the course starts over with a whole one, which adds a whole repair's days less those that were still to do. Once a repair is finished, a later frost is judged afresh.

### Days and cost

- You pay the crew for each working day, and for mortar by the meter, at the same price for building and rework. Covers cost money for each night in use, and nothing to own.
- Rework always appears in both the days and the cost. Each repair adds at least a day, and its wages and a whole course's mortar are booked on the night of the frost.
- The totals include any work that's left on 30 July, but the next autumn isn't played. So unless the whole wall is laid and hard by then, its days and cost are only **floors**, and read "at least" wherever they're given. If any of the sixty years has a floor, then both averages and the highest cost are floors too.

### The last safe start

- A start is **safe** if the wall loses no course all year, and is up by 31 December. It needn't be hard by 30 July.
- The **last safe start** is the latest safe day in the year that its card names, so it can be weeks after the deadline. An earlier day may still be unsafe, as after a cold snap. The card says how many are, and the table of seasons shows them all.

### The odds

- A year's **kind** is the first of these that fits. It's *frosted* if the wall loses a course, *not hard* if it isn't all laid and hard by 30 July, *late* if it isn't up by 31 December, and otherwise *good*. The first three are **bad years**, so a wall that waits for spring has no good ones.
- Each year's kind, days and cost are what the page gives with that year on show. Which year is on show never changes the odds or the advice.
- The average cost is given to the pound and the average days to a tenth, with halves rounded up. A tie for the highest cost goes to the milder season, and then to the lower run.
- Your **risk** is the number of bad years that you can stand, from 0 to 30, for both plans. The **deadline** is the latest start up to 31 December that's within it, and any earlier days that exceed it are counted. The chart of bad years ends on 31 December too, and says so if your start is later.

### The advice

The answer to "Take it on, or wait?" is the first of these that fits.

1. "Not like this" means that more than 30 years are frosted.
2. "It's a gamble" means that the frosted years exceed your risk.
3. "Too soon to say" means that the frosted and not hard years together exceed it.
4. "Don't count on a wall before the new year" means that the bad years exceed it.
5. "Take it on" means that the bad years are within it.

Unless it's "Take it on", you're offered each single change that would make it so. In order, they are starting on the deadline, the smallest larger stock, the smallest larger crew, and the mortar with the lowest average. Mortars are compared by the amounts shown, even floors, and a tie goes to the first listed. "Wait until 1 May" always comes last, unless that's already the start.

A suggestion says how much less or more it costs only if neither average is a floor. A suggested stock says how many more covers that is, and that buying them isn't in the price.

The odds and the advice follow a moment after a change. Until then the page says that they're being worked out, and hides the old answer. The old odds and suggestions stay in place but fade, and no old suggestion can be taken. If a worker can't be loaded within 3 seconds, the page pauses to do the work itself, and a late reply changes nothing.

### Your settings

- The browser keeps your settings. An older save opens with the opening value of any setting that it lacks.
- "Start over" resets every setting. "Restore the estimates" leaves the plans, the weather and your risk alone.
- Undo follows a copied plan, a suggestion or restored estimates. It puts back what that change replaced, and keeps any setting that has been changed since, in any tab.

### Handling the page

- Scrolling never changes a setting or the day on show. A finger drags only once it has moved 16 px, more sideways than up or down. A still tap does nothing on a slider's track, and picks a day on the charts.
- The dial that you're using stays within 2 px of its place on the screen, both at once and when the odds arrive, until you press something else or scroll it out of sight. The page scrolls to keep it there, or gains blank room at one end if it can't.
- Tab reaches a plan's marks, the arrows move among them, and Enter or Space presses one.
- The rake-out list counts a course each time that it's lost, and says when more rows follow. Both tables show all their columns from 1,000 px up, and on a phone each repair is a card that needs no sideways scrolling.
- Having no deadline or no safe start is shown in pink, except in the table of seasons.
- The walls are drawn taller than life, but to the same scale as each other.

### Limits

- Stet's pages are experimental. This one has only been tried in Chromium, where touch was emulated.
- If a save can't be read, or has a number out of range, the page opens with the opening settings and doesn't say so.
- The page gives no warning when light repairs raise a total, and clearing the snaps has no Undo.
- Some marks print blank unless background graphics are turned on.

## What is proved, and what is only tested

These are proved of the model, for any plan, estimates and weather. The names in brackets are files in site/src/model.

- **The weather.** Both plans and each suggestion face the same years, and a snap changes just its own week (weather, prospect, comparison, advice).
- **Laying and curing.** The crew works on just the days that it may, the wall takes the days that it should, and "begun" is the first stone's day. New stone and new pointing stay tender until they have their curing days, and are then hard, unless frost takes them first (curing, job, entry, diary, dates, tenderness_proofs).
- **Frost and covers.** On every night, just the tender, uncovered courses are damaged by a frost, and the covers go where the rules say. No two courses share one, no more are used than are in stock, and no course is lost while enough spare ones lie unused. A wall is in the clear exactly when it's undamaged, laid and hard (night, entry, diary).
- **Repairs.** Each frost adds just the days that the rules give, and only a repair mends a course. The rake-out list has every damaged course and no other, and marks just the light ones. Each day of rework has been worked or is still waiting, and none is left once the crew is off site (job, entry, frostings, dates).
- **Light repairs.** There are none at "Never", none takes longer or costs more than a whole repair, and no stone follows one. The dial changes no last safe start, deadline or kind of year, provided that playing a year doesn't run out of memory (light_repair_proofs, tenderness_proofs).
- **Days and cost.** The total and the running bill charge for just the wages, mortar, covers and rework above. Days and cost are floors exactly when the rule says, and a saving is worked out exactly when neither cost is one (bill, odds).
- **The last safe start.** Each starting day up to 31 December comes out as a whole year begun on that day would. The last safe one, and the count of unsafe days before it, are right (ending, starts, comparison).
- **The odds.** Each of the sixty years is counted once, with the kind, days and cost that its card is given. The counts of good and bad years, the averages, the highest cost, the deadline and the count of riskier days before it follow their rules (prospect, ending, trial, odds, forecast, comparison).
- **The advice.** "Take it on" is the answer exactly when the bad years are within your risk, and each other answer is the first that fits the counts. The suggestions are just those above, in order. Each changes one setting and has the odds that it promised, and all but spring lead to "Take it on" (advice).
- **Undo** restores a plan or the estimates, if nothing in them has been changed since (undo).
- Working out the comparison, the bills, the odds and the suggestions never panics.

The proofs end at the values that the model hands to the page. They say that the estimates are followed, and not that they're good ones. These are only tested:

- In the model, tests cover the weather before any snap, the calendar's dates, the mortars' opening prices, which course is repaired first, the reason for a day without work, and the order of the rake-out list. They also cover how the bad years are split into frosted, not hard and late, and that Undo keeps later changes.
- Page tests cover what's drawn, worded and saved, how the page is handled, and that each control and view is joined to the right plan and year. That includes the words "at least", a card's days "to spare", outdated odds, and that the views never panic.
- The scripts in test/ check that the odds still come when a worker's request hangs, breaks or is late.

A number from a dial or a save is checked against its range as the page runs. Speed has only been tried by hand. With two of the largest walls, the odds and the advice take up to about 3 seconds, or 9 if every request hangs.

## The code

The rules are in site/src/model, which has no vars or views. Read these first.

1. **plan.stet** and **estimates.stet** have what the mason sets, and **job.stet** has what follows from the two together.
2. **entry.stet** takes a job from one day to the next, in `Entry.next`.
3. **diary.stet** plays a whole year of those days, and **bill.stet** turns that into a `Quote` of days and cost.
4. **ending.stet** has the quick run that finds how a year ends. The last safe start in **starts.stet** rests on it, and so do **odds.stet**, **forecast.stet** and **advice.stet**.

The page begins at site/src/app.stet, and site/src/views draws it. Its state is the settings in desk.stet, the day on show in cursor.stet, and the late results in forecasts.stet. steady.stet watches those three to hold the dial in use still. For a new control, use `Dial`, or `Slider` or `DragArea` from views/slider.stet, which tell a drag from a scroll.

It uses Stet's look, data_table, tabs, dialog, toasts, tooltips, list_keys and icons. It leaves out panes, since the panels reflow to fit a phone; zoomable, since a drag on the charts already moves the calendar; and shortcuts, since the sliders and buttons have their own keys.

Tests are in the .tests files beside the code. Page tests work the page with driving.tests, and read it with reading.tests. In the model, plain.tests and plain_odds.tests tell the rules a second time and compare the answers. Keep those, and every `spec fn`, separate from the code that they check.

### Running the checks

The page tests and the scripts need node and Chromium. These three commands are the whole gate, which .ci/run also lists, and they take about eight minutes.

    stet prove --thorough
    stet test --thorough --scripts
    grade notes

To run one file of tests, or one test in it, name it.

    stet test site/src/touch.tests
    stet test site/src/app.tests --only README

To run one script in test/ by itself, build the site and tell the script where it is. The other script is bad_replies.mjs, and the remaining two files are their helpers.

    stet build
    SITE=site/tmp/site test/weak_signal.mjs
