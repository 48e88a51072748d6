header { display: flex; flex-wrap: wrap; justify-content: space-between; align-items: center; gap: 0.5rem }

.rules {
  display: grid;
  grid-template-columns: repeat(auto-fit, minmax(max(14.5rem, 40%), 1fr));
  gap: 1.5rem;
  align-items: start;
}

/* The fifth rule has a row to itself, with its dials in the columns of the other four. */
.rule:last-child { grid-column: 1 / -1; grid-template-columns: subgrid; column-gap: normal }
.rule:last-child > :is(h3, p) { grid-column: 1 / -1 }

@media (min-width: 1400px) {
  .rules { grid-template-columns: repeat(4, 1fr) }
  .rule:not(:last-child) > p:first-of-type { min-height: 4lh }
}

h3 { display: flex; justify-content: space-between; align-items: center; margin: 0; font-size: 0.92rem }
.rule > p:first-of-type { margin: 0; font-size: 0.8rem }

.worth { display: flex; gap: 0.4rem; height: 5rem; margin: 0; padding: 0; font-size: 0.7rem }
.worth li { flex: 1; display: flex; flex-direction: column; justify-content: end; margin: 0; text-align: center }
.worth i { flex: none; min-height: 1px; border-radius: 2px 2px 0 0; background: var(--tender) }
