.marks { display: grid; grid-template-columns: auto minmax(0, 1fr); gap: 3px 0.5rem; align-items: center }
.runs { display: grid; grid-template-columns: repeat(20, minmax(0, 1fr)); gap: 3px }
.season { font-size: 0.75rem; color: var(--muted-foreground) }
.ruler { font-size: 0.66rem; color: var(--muted-foreground) }
.runs.ruler { text-align: center }

.mark { display: grid; place-content: center; min-width: 0; min-height: 0; padding: 0; border-radius: 3px }
button.mark { height: 1.6rem }
.mark :global(svg) { width: 0.8rem; height: 0.8rem; stroke-width: 2.75 }

.mark.frosted { background: var(--frosted-fill); color: #fff }
.mark.not_hard { background: var(--tender); color: #10141a }
.mark.late { background: var(--late-fill); color: #fff }
.mark.good { background: var(--good-fill); color: #fff }

button.mark:hover { filter: brightness(1.25) }
.mark[aria-pressed="true"] { z-index: 1; box-shadow: 0 0 0 1px var(--panel), 0 0 0 3px var(--foreground) }
.mark:focus-visible { z-index: 2; outline: 2px solid var(--tender); outline-offset: 3px }

@media (forced-colors: active) {
  .mark[aria-pressed="true"] { border: 3px solid }
}

.kinds { display: grid; grid-template-columns: auto auto }
.kinds .mark { flex: none; width: 1.15rem; height: 1.15rem }
.kinds b { font-size: 0.85rem; font-weight: 600; color: var(--foreground) }

/* Where twenty marks would be too narrow to press, each season takes two rows of numbered ones. */
@container (width < 25rem) {
  .marks { row-gap: 0.6rem }
  .runs { grid-template-columns: repeat(10, minmax(0, 1fr)) }
  .ruler { display: none }
  button.mark { height: 2rem; justify-items: center }
  button.mark::after { content: attr(data-run); font-size: 0.62rem; line-height: 1.1 }
}

@container (width < 29rem) {
  .kinds { grid-template-columns: auto }
}
