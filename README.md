# Lime Work Before Frost

One more lime-mortared wall this autumn, or leave it until spring? This page plays two plans through the same made-up year, and shows which courses will still be tender when the frost comes. Every number in it is an invented estimate, so it's for thinking with, and not a forecast or a specification.

It's written in Stet, whose pages are experimental, and has only been tried in Chromium. It needs no server.

    stet run --watch    # serves the page, and prints its address
    stet prove --thorough && stet test --thorough --scripts    # the page tests need Chromium
    stet release        # writes the site to site/dist

## Using it

1. Set each plan's start, size, crew, mortar and covers, and choose a season.
2. Drag across the calendar or the charts, or press Play. Mortar glows while it's tender, and turns pink if it's frosted.
3. Press a week's snowflake to drop a cold snap on it.
4. Read on for the ways to save each plan, its last safe start in each season, and the courses to rake out.
5. Put your own numbers in under **Rules and estimates**. The browser keeps your settings.

## The rules that it keeps

These are proved for any plan, estimates and weather, provided that the calculation returns. That it never panics is only tested.

| Rule | What's proved | Where, in site/src/model |
|-|-|-|
| A course is damaged exactly when frost finds it tender and uncovered. | That holds on every night. Nothing else leaves a course frosted, and it can only stop being so on a day of repairs. | night, diary |
| One cover never protects two places at once. | No two courses share a cover, a covered course has enough to reach its whole length, and no more are used than are in stock. No course is lost while enough spare covers for it lie unused. | night, diary |
| Rework always appears in both the days and the cost. | Each time a course is damaged, one whole repair is added to both, and neither addition is zero. A sound wall pays for none. Each day of rework has been worked, or is still waiting on the wall. | bill, diary |
| Compared plans face identical weather. | Both plans are played through one year, which depends only on the weather's settings. A suggested change is tried in that year too. | comparison, advice |

It's also proved that a cold snap chills just its own week, and that a colder day never cures faster than an equally damp warm one. The quick trial of a starting day finds damage exactly when a full year would, and the last safe start is the latest day that the trials call safe.

**Only tested:** how fast courses are laid and harden, the size of a repair and all the prices, the made-up weather, whether a wall is up by the new year, that each trial is filed under the right day, and the advice. So is everything that's drawn, worded or saved. Page tests read the figures, lists and drawings back, and one follows a wall that was worked out by hand.

## Where the brief was silent

- **A safe start** loses no course all year, and has the wall up by 31 December. Otherwise a start so late that no stone gets laid would count as safe. An earlier day than the last safe one may still be unsafe, as after a cold snap, so the page shows them all.
- **The year** is 52 weeks from 1 August, and spring work begins on 1 May. A working week counts from the plan's start. Work that's left at the year's end is still in the days and the cost.
- **A course** is tender from its first stone, and is as tender as its newest mortar.
- **A cover** protects one stretch of one course from any frost, and doesn't speed its curing. Covers go to the highest tender courses first, on days off too. They cost money for each night in use, and nothing to own.
- **Repairs** begin once the wall is up, and wait for 1 May unless the plan says otherwise. A repointed course can be frosted again.
- **The walls** are drawn taller than life, but to the same scale as each other.

## The code

site/src/model has the rules, with no vars or views. Begin with diary.stet. The page's state is in desk.stet and cursor.stet, and site/src/views draws it.

It uses Stet's look, data_table, tabs, dialog, toasts, tooltips and icons. It leaves out panes, since the panels reflow to fit a phone; zoomable, since a drag on the charts already moves the calendar; and shortcuts, since the sliders and buttons have their own keys.
