# Lime Work Before Frost

One more lime-mortared wall this autumn, or leave it until spring? This page plays two plans through the same made-up year, and shows which courses will still be tender when the frost comes. It then gives each plan's odds over all sixty years that it can make, and advises by them. Every number in it is an invented estimate, so it's for thinking with, and not a forecast or a specification.

It's written in Stet, whose pages are experimental, and has only been tried in Chromium, where touch was emulated. "No server" means that it's plain files, to put at the top of any web host. It doesn't open from a file, or from a folder within a site.

    stet run --watch    # serves the page, and prints its address
    stet prove --thorough && stet test --thorough --scripts    # the page tests need Chromium
    stet release        # writes the site to site/dist

## What the owner has settled

1. **The model stops on 30 July.** Unless every course is laid and hard by then, the job's cost and working days are only floors, and read "at least" wherever those totals are given. A suggested change shows no "less", "more" or "the same" when either its cost or the plan's is a floor.
2. **Covers are free to own, and stop any frost.** A suggested stock says how many more covers that is, and that buying them isn't in the price.
3. **The last safe start is the latest safe day of all.** It reads as a deadline, so when any earlier day from 1 August isn't safe, the plan's card says how many.
4. **A part-built course counts as a whole one,** for both its covers and its repair. But the wall isn't laid until that course is complete.
5. **A repair that's frosted part-way starts over,** as a whole one.
6. **The curing's weather is shown, and mortar prices are estimates.** Beside the night temperature are the chosen day's mean, whether it's damp or dry, and the percentage of a curing day that it gives. Each mortar's price has a dial, from £1 to £20 a meter, and is charged alike for building and for rework, in both plans.
7. **A safe start needn't be hard by 30 July.**
8. **A light repair takes at least one day,** and is called light even when it saves nothing.
9. **These stay as they are:** the page gives no warning that light repairs can raise a total, or that a save was unreadable. Some marks print blank without background graphics, and clearing the snaps has no Undo.

The owner has also accepted all that's under "Where the brief was silent".

## Light repairs

**"A light repair from"** is one estimate for both plans, from 50% to 100% cured. At 100 it reads "Never", and it opens there, also for older saves.

A course needs only a **light repair** if, on the night of its frost, it's complete and at least that cured, as the rake-out list shows it. That takes half the days of a whole repair, rounded down, but at least one. She pays those days' wages and a course's mortar, and the list says "light" beside the days. It's otherwise like any repair: its course counts as frosted, it waits its turn, and the new pointing is tender.

A **part-built course** needs a whole repair, however cured. That repair takes in whatever is laid on the course meanwhile, so such stone needs no covers, and a later frost adds nothing.

A course that's frosted part-way through either kind of repair then needs a whole one, however cured. It adds a whole repair's days, less those that were still to do. Once a repair is finished, a later frost is judged afresh. These must always hold:

- At "Never", every repair is a whole one, and every figure is as it was before there were light ones.
- A light repair never takes longer, or costs more, than a whole one.
- No stone is ever laid on a course that awaits a light repair.
- This dial never changes a last safe start, a deadline, or the kind of any of the sixty years.

A plan as a whole can still cost more with light repairs, since finishing one sooner can put new pointing in the way of another frost.

## The odds and the advice

**The sixty years** are the 20 runs in each of the three seasons, all with her cold snaps and estimates. They're made up, and count equally. A plan's year is the first of these that fits: *frosted* if it loses a course, *not hard* if it isn't all laid and hard by 30 July, *late* if it isn't up by 31 December, and otherwise *good*. The first three are bad years.

**Her risk** is the bad years that she can stand, from 0 to 30, for both plans. It opens at 6, also for older saves, and is saved. "Start over" resets it, and "Restore the estimates" doesn't.

**The odds** give each plan's average cost to the pound and working days to a tenth, with halves rounded up, and its highest cost. A tie for that goes to the milder season, and then the lower run. If any year's cost is a floor, both costs and the average working days read "at least". The **deadline** is the latest start up to 31 December with no more bad years than her risk, and any earlier days that exceed it are counted.

**"Take it on, or wait?"** is the first of these that fits:

1. "Not like this": more than 30 years are frosted.
2. "It's a gamble": the frosted exceed her risk.
3. "Too soon to say": the frosted and not hard together exceed it.
4. "Don't count on a wall before the new year": the bad years exceed it.
5. "Take it on".

Unless it's "Take it on", she's offered each single change that would make it so, in this order: starting on the deadline, the smallest larger stock, the smallest larger crew, and the mortar with the lowest average as shown, with a tie going to the first listed. "Wait until 1 May" always comes last, unless that's her start.

The odds and the advice may follow a moment after a change. Until then they say so, and no outdated suggestion can be taken. Each is worked out in a worker. If that can't be loaded, or hasn't loaded after 3 seconds, the page pauses to do the work itself, and a late reply changes nothing. These must always hold:

- Both plans face the same sixty years. Each year's kind, days and cost are exactly what the page gives with that year on show.
- "Take it on" appears exactly when the bad years are within her risk. Every suggestion but spring leads to it.
- Which year is on show never changes the odds or the advice.

The owner has accepted these choices:

- **Waiting for spring** counts as late at best, so all of its years are bad ones.
- **Outdated odds and suggestions** stay in place, faded, under "Working out…", so that the page doesn't jump as a dial turns. The old answer isn't shown.
- **A start after 31 December** is past the end of the chart of bad years, whose key says so.
- **Mortars are compared by their amounts,** even if an average is only a floor.
- **"None"** is pink as a deadline or a card's last safe start, and so is the scoreboard's "no safe start". In the table of seasons it's plain.

## Using it

1. Set each plan's start, size, crew, mortar and covers, and choose a season. A card's "begun" is the day of the first stone, which the cold can put long after the start. Each card names the year that it's for, since that year's last safe start can be weeks after the deadline.
2. Drag across the calendar or the charts, or press Play. Mortar glows while it's tender, and turns pink if it's frosted.
3. Press a week's snowflake to drop a cold snap on it.
4. Under **The odds**, set the bad years that you can stand, and read each plan's price, deadline and advice. Press a mark to put its year on show. By keyboard, Tab reaches a plan's marks, the arrows move among them, and Enter or Space presses one.
5. Read on for each plan's last safe start in each season, and the courses to rake out. That list says how many repairs each plan has, counting a course each time that it's lost, and when more rows follow. From 1,000 px up, both tables show all their columns, and on a phone each repair is a card that needs no sideways scrolling.
6. Put your own numbers in under **Rules and estimates**. The browser keeps your settings.

**Scrolling never changes a setting, or the day on show,** wherever the swipe begins. So a finger turns a dial or the calendar only once it has moved 16 px, and more sideways than up or down. A still tap on a track does nothing, and one on the charts picks that day.

**A dial that she's using stays where it is on the screen,** within 2 px, both at once and when the odds arrive. The page scrolls by as much as what's above the dial has grown or shrunk, and if it can't, it gains blank room at that end. This lasts until she presses something else, or scrolls the dial out of sight.

## The rules that it keeps

These are proved of the model, for any plan, estimates and weather. Working out the comparison, the bills, the odds and the suggested changes is also proved never to panic.

In these rules, stone that's laid on a frosted course doesn't count as tender, since that course's whole repair takes it in.

| Rule | What's proved | Where, in site/src/model |
|-|-|-|
| A course is damaged exactly when frost finds it tender and uncovered. | That holds on every night. Nothing else leaves a course frosted, and it can only stop being so on a day of repairs. The list to rake out has each damaged course with its night, and no other. | night, diary |
| A course hardens by collecting warm, damp days. | New stone on a sound course is tender and has collected nothing, and so is each day's repointing, even part-way through a repair. Unless frost takes it, it stays tender until it has collected its own mortar's days, and is then hard. A day's worth rises in a straight line between the two curing temperatures, and a dry day gets its share of that. | curing, job, diary, tenderness |
| One cover never protects two places at once. | No two courses share a cover, a covered course has just enough to reach its whole length, and no more are used than are in stock. They only go on tender courses on cold nights, highest first, and no course is lost while enough spare ones for it lie unused. She pays for exactly the covers that lay on the wall each night. | night, diary, bill |
| Rework always appears in both the days and the cost. | Each time a course is damaged, it's left needing one repair, light or whole. That adds at least one day. Those days' wages and a course's mortar go into the total, and into the running bill from that night on. A sound wall pays for none. Each day of rework has been worked, or is still waiting on the wall, and none is left after the day that the crew is said to be off site. | bill, job, diary |
| A repair is light exactly when the course was complete and cured enough, and wasn't part-way through another. | Each frost adds just the days that are given under "Light repairs", and the list to rake out marks the light ones. Only the weather's curing can bring a course up to the dial's percentage. At "Never" none is light, and each frost adds a whole repair's days, less any that were still to do. | job, diary, tenderness, light_repair |
| No stone is ever laid on a course that awaits a light repair. | Once the list to rake out has a light repair for a course, no later day of laying puts stone on it. | tenderness |
| A light repair never takes longer, or costs more, than a whole one. | That holds of each single repair. A plan's total can still rise, as "Light repairs" explains. | light_repair |
| The dial for light repairs changes no last safe start, deadline or kind of year. | Wherever it's set, each starting day has the same outcome and the same number of bad years, and each of the sixty is of the same kind. The proof takes it that playing a year doesn't run out of memory. | light_repair |
| Compared plans face identical weather. | Both plans are played through one year, which depends only on the weather's settings. Their bills and their starting days come from that same year. Both face the same sixty years too, and so does each suggested change. In all three seasons, every cold snap chills its own week by the chosen depth, and changes nothing else. | comparison, weather, prospect, advice |
| Each plan has its last safe start. | Each starting day up to 31 December has the outcome that a whole year begun on that day would have, and the last safe start is the latest safe one. A plan that's called safe loses no course, and is up by 31 December. It may still be tender on 30 July. | starts, comparison |
| A wall isn't cleared too soon. | A wall is in the clear exactly when it has lost no course, and every meter of every course is laid and hard at the year's end. | advice, diary |
| A cost is final exactly when the whole wall is laid and hard by 30 July. | A half-laid course doesn't count, even if it has hardened. A final cost has all been run up by then, and leaves nothing to lay or rake out. A saving is worked out exactly when both of the costs are final. | bill, diary |
| Each of the sixty years agrees with the cards. | Each season and run is counted once. Its kind is the first that fits, and its kind, days and cost are those of the plan with that year on show. Which year is on show changes nothing that the odds are worked out from. | prospect, trial, comparison |
| The odds add up. | The good and the bad years are counted rightly, and make sixty. The averages are rounded with halves up. No year costs more than the one that's named as highest, and a tie goes to the first. The average and the highest cost are final exactly when all sixty costs are. | odds |
| The deadline can be trusted. | Each starting day up to 31 December has the bad years that the plan would have if moved there. The deadline is within her risk, and no later day is. Unless earlier days are counted, every one is within it too. | forecast |
| "Take it on" appears exactly when the bad years are within her risk. | That holds at any risk. Each other answer is the first that fits the counts of frosted, not hard and late years. | advice |
| Every suggestion but spring leads to "Take it on". | Each changes one setting, and the changed plan has just the odds that it promised. They come in order, and none is left out. No smaller increase in the stock or the crew would do, nor any mortar with a lower average, nor one that ties and is listed first. | advice |

It's also proved on which days the crew lays or repairs, how many days the wall and a repair take, and that wages and the plan's own mortar are charged at the estimates' prices, for building and rework alike. So are the day of the first stone, and the number of unsafe days before the last safe start, or too risky ones before the deadline.

**Where the proofs stop.** They end at the values that the model hands to the page. They say that the estimates are followed, and not that they're good ones. These are only tested:

- In the model: the made-up weather before any snap, the calendar's dates, the mortars' opening prices, which frosted course is repaired first, the reason given for a day without work, and the order of the rake-out list. plain.tests plays generated jobs through a second, plain model, and compares every day. plain_odds.tests works out 32 plans' odds and advice from that model, 8 of them with light repairs.
- How the bad years are split into the counts of frosted, not hard and late. Those counts choose among the four answers other than "Take it on".
- That the figures at "Never" are those from before there were light repairs. The earlier tests still expect them.
- That Undo keeps the settings that were changed since. What's proved is that it restores a plan, or the estimates, if she has changed nothing in them since.
- Everything that's drawn, worded or saved, and that each control and view is joined to the right plan and season. That includes a card's days "to spare" or "too late", the words "at least" before each floor, that the answer is given her current risk, its color, and that outdated odds say so and outdated suggestions can't be taken. Page tests read the figures, lists and drawings back, and one follows a wall that was worked out by hand. hard_year.tests does so with the largest wall and stock, five snaps, and courses that are lost again and again. light_repairs.tests has the owner's cases for light repairs.
- That scrolling changes nothing, and that the dial in use stays still. touch.tests swipes from every slider and the charts, and steady.tests turns every dial at three widths.
- That the odds come on a weak signal. Page tests simulate workers, so the scripts in test/ open the built site with real ones, whose requests hang, break or come late.

**Only tried by hand:** the page's speed. With two of the largest walls, dials respond as they did without the odds, which follow with the advice in about 3 seconds, or 9 if every request hangs.

**Checked as it runs:** that a number from a dial or from the browser's storage is within its range. If a saved one isn't, the page opens with the opening settings. That the views never panic is only tested.

## Where the brief was silent

- **A safe start** loses no course all year, and has the wall up by 31 December. Otherwise a start so late that no stone gets laid would count as safe. An earlier day than the last safe one may still be unsafe, as after a cold snap, so the page shows them all.
- **The year** is 52 weeks from 1 August, and spring work begins on 1 May. A working week counts from the plan's start. Work that's left at the year's end is still in the days and the cost. A wall that isn't all hard by then has "no damage yet", since the next autumn isn't played.
- **A course** is tender from its first stone, and is as tender as its newest mortar.
- **A cover** protects one stretch of one course from any frost, and doesn't speed its curing. Covers go to the highest tender courses first, on days off too. They cost money for each night in use, and nothing to own.
- **Repairs** begin once the wall is up, and wait for 1 May unless the plan says otherwise. A course is tender from its first day of repointing, and can be frosted again. If that's part-way through, the repair starts over as a whole one, so she loses the days that it has had and a whole course's mortar.
- **Undo** puts back what its own change replaced, and keeps any setting that has been changed since, in any tab.
- **The walls** are drawn taller than life, but to the same scale as each other.

## The code

site/src/model has the rules, with no vars or views. Begin with diary.stet, and for the odds with forecast.stet. The page's state is in desk.stet, cursor.stet and forecasts.stet, and site/src/views draws it. fingers.stet tells a drag from a scroll, and steady.stet holds the dial in use still.

It uses Stet's look, data_table, tabs, dialog, toasts, tooltips, list_keys and icons. It leaves out panes, since the panels reflow to fit a phone; zoomable, since a drag on the charts already moves the calendar; and shortcuts, since the sliders and buttons have their own keys.
