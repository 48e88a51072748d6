.plot { position: relative; height: 3.6rem }
.nights .plot { height: 5rem }

.curing { display: flex; flex-direction: column; align-items: start; column-gap: 0.6rem; margin: 0; color: var(--tender) }

/* The legend is then a row above its chart, and the day's curing takes a second one. */
@media (max-width: 700px) {
  .nights .legend { flex-wrap: wrap }
  .curing { flex-direction: row; width: 100% }
}

svg { position: absolute; width: 100%; height: 100%; overflow: visible }

path { fill: none; stroke: var(--plan, #e3edf7); vector-effect: non-scaling-stroke }
.series { stroke-width: 1.5; stroke-linejoin: round }
.area { fill: var(--plan); fill-opacity: 0.1; stroke: none }
.limit { stroke: var(--plan, var(--cold)); stroke-dasharray: 3 4; opacity: 0.75 }
.frost { fill: var(--cold); opacity: 0.24; shape-rendering: crispEdges }

/* Plan B's line is drawn first, and is wider, so it still shows where the two coincide. */
.costs .plan-b .series { stroke-width: 3.5 }

.tick { position: absolute; inset-inline: 0; border-top: 1px solid #ffffff12 }

.tick span {
  position: absolute;
  right: calc(100% + 0.35rem);
  translate: 0 -55%;
  font-size: 0.66rem;
  color: var(--muted-foreground);
  white-space: nowrap;
}
