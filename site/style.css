@import "stet/look";

@palette { color: #f0a63c; gray: cool }

/* Each color means one thing, on the walls and in the charts alike. */
:root {
  --tender: #ffb84d;
  --hard: #858b8c;
  --frosted: #ff6b87;
  --cover: #5fe0d0;
  --cold: #84c5ff;
  --safe: #4fd39c;
  --doubtful: var(--tender);
  /* These fill a whole year's mark or starting day, under white symbols and words. */
  --good-fill: #23775a;
  --frosted-fill: #a8364f;
  --late-fill: #3a4554;
  --panel: light-dark(#fff, #121821);
  --line: #252f3d;
  --font-size: 14px;
  --radius: 6px;
}

.plan-a { --plan: #c4e86b }
.plan-b { --plan: #c2a8ff }
.controls.plan-a { @palette { color: #c4e86b; gray: cool } }
.controls.plan-b { @palette { color: #c2a8ff; gray: cool } }

/* The surfaces are the blue of a night sky, whichever palette colors the controls.
   The light ones are for a printout. */
:root, .panel.controls {
  --background: var(--panel);
  --card: var(--panel);
  --popover: light-dark(#fff, #1a222e);
  --muted: light-dark(#fff, #1a222e);
  --secondary: light-dark(#eee, #232d3b);
  --accent: light-dark(#eee, #26313f);
  --border: var(--line);
}

html, body { background: #0a0e14 }
body { font-variant-numeric: tabular-nums }

.desk {
  display: grid;
  grid-template-columns: minmax(0, 1fr);
  gap: 0.75rem;
  max-width: 100rem;
  margin: 0 auto;
  padding: 0.5rem 1rem 2rem;
  background: none;
}

.masthead {
  grid-column: 1 / -1;
  display: flex;
  flex-wrap: wrap;
  align-items: baseline;
  gap: 0.1rem 1rem;
}

.masthead h1 { margin: 0; font: 600 1.55rem Georgia, "Times New Roman", serif; color: light-dark(#000, #f4ead6) }
.masthead p { margin: 0 auto 0 0; color: var(--muted-foreground) }

main { display: grid; grid-template-columns: minmax(0, 1fr); gap: 0.75rem; align-content: start }

#walls { display: grid; grid-template-columns: 1fr 1fr; gap: 0.75rem }

.pair {
  display: grid;
  grid-template-columns: repeat(auto-fit, minmax(min(100%, max(26rem, 40%)), 1fr));
  gap: 0.75rem;
}

.panel {
  padding: 0.85rem 1rem;
  border: 1px solid var(--line);
  border-radius: 10px;
  background: var(--panel);
}

.panel h2 { margin: 0; font-size: 1rem }

.panel .plan-tag {
  padding: 0.15rem 0.5rem;
  border-radius: 4px;
  background: var(--plan);
  color: #10141a;
  font-size: 0.78rem;
  font-weight: 700;
  white-space: nowrap;
}

.report { display: grid; grid-template-columns: minmax(0, 1fr); gap: 0.7rem; align-content: start }
.report h2 small { margin-left: 0.4rem }

/* Tables fit their panels, by closing up and wrapping their headings. On a phone they're cards. */
@media print, (width > 768px) {
  .report table { table-layout: auto; min-width: 0 }
  .report :is(th, td) { min-width: 0; padding-inline: 0.45rem }
  .report th button { height: auto; white-space: normal; text-align: inherit }
}

.key {
  display: flex;
  flex-wrap: wrap;
  gap: 0.2rem 1.1rem;
  margin: 0;
  padding: 0;
  font-size: 0.75rem;
  color: var(--muted-foreground);
}

.key li { display: flex; align-items: center; gap: 0.4rem; margin: 0 }
.key i { width: 1.4rem; height: 0.65rem; border-radius: 2px }

/* Named figures, each large and over its small print, on the cards and in the odds. */
.readout { display: grid; gap: 0.5rem; margin: 0; font-size: 0.75rem; color: var(--muted-foreground) }
.readout :is(dt, dd) { margin: 0; font-weight: 400; line-height: 1.35 }
.readout dt + dd { font-size: 1.3rem; font-weight: 600; color: var(--foreground) }

.bad { color: var(--frosted) }
.working { color: var(--cold) }
.outdated { opacity: 0.35; filter: grayscale(1) }

.hint, .panel h2 small { margin: 0; font-size: 0.75rem; font-weight: 400; letter-spacing: 0; color: var(--muted-foreground) }

aside {
  display: grid;
  grid-template-columns: repeat(auto-fit, minmax(16rem, 1fr));
  gap: 0.75rem;
  align-items: start;
}

/* The scoreboard sticks to the bottom, so a control that takes the focus scrolls clear of it. */
html, aside { scroll-padding-bottom: 7.5rem }

.controls { display: grid; grid-template-columns: minmax(0, 1fr); gap: 0.6rem }
.controls [role="tabpanel"] { margin: 0; padding: 0 }
.controls [role="tab"], .controls .segmented button { flex: 1; justify-content: center }
.controls [role="tab"][aria-selected="true"] { color: var(--plan) }
.controls .segmented { display: flex; width: 100% }
.controls label { font-size: 0.82rem; font-weight: 400; color: var(--muted-foreground) }

@media (min-width: 1000px) {
  .desk { grid-template-columns: 18.5rem minmax(0, 1fr) }

  aside {
    position: sticky;
    top: 0.75rem;
    align-self: start;
    max-height: calc(100dvh - 1.5rem);
    overflow-y: auto;

    /* Its dials would move if the scoreboard's wrapping changed its height, or if the end of the
       page pushed it up. So the last row has room for four lines, and it may overhang the padding. */
    grid-template-rows: auto auto minmax(6rem, auto);
    margin-bottom: -1.25rem;
  }
}

/* In one column, the walls and their calendar come before the settings. */
@media (width < 1000px) {
  main { display: contents }
  .masthead, #walls, .wall-key, .timeline { order: -1 }
  .desk { padding-inline: 0.5rem }
}
