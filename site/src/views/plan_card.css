.plan-card { container-type: inline-size; display: flex; flex-direction: column; gap: 0.4rem; overflow: hidden }

header { display: flex; flex-wrap: wrap; align-items: baseline; gap: 0.1rem 0.6rem }
.verdict { margin: 0 auto 0 0; font-size: 1.05rem; font-weight: 600 }

/* The year heads the figures, and stays with them. */
.plan-card .year { margin: auto 0 -0.3rem }
.year b { font-weight: 600; color: var(--foreground) }

.figures { grid-template-columns: repeat(4, auto) }

/* This line wraps within its column, and leaves the two cards' figures level. */
.earlier { contain: inline-size; color: var(--doubtful) }
:global(#walls:has(.earlier)) .year { margin-top: 0 }
:global(#walls:has(.earlier)) .figures { margin-bottom: auto }

.site {
  margin: 0 -1rem -0.85rem;
  padding: 0.5rem 0.75rem 0;
  border-top: 1px solid var(--line);
  border-bottom: 0.6rem solid #232a22;
  background-color: #090d13;
  background-image: linear-gradient(#070a0f, transparent);
  transition: background-color 0.25s, border-color 0.25s;
}

.site.freezing { background-color: #12263f; border-bottom-color: #5d7c99 }

.tonight {
  display: flex;
  justify-content: space-between;
  margin: 0 0.25rem 0.6rem;
  font-size: 0.78rem;
  color: var(--muted-foreground);
}

.freezing .low { color: var(--cold); font-weight: 600 }

@container (max-width: 30rem) {
  .recipe { width: 100% }
}

@container (max-width: 21rem) {
  .figures { grid-template-columns: 1fr 1fr }
}

/* "At least" needs the room of two columns, and both cards keep the same layout. */
@container (15rem < width <= 29rem) {
  :global(#walls:has(.floor)) .figures { grid-template-columns: 4fr 3fr }
}

@container (max-width: 15rem) {
  .verdict { width: 100%; font-size: 0.8rem }
  .figures { grid-template-columns: 1fr; gap: 0.3rem; font-size: 0.7rem }
  .figures div { display: grid; grid-template-columns: 1fr auto; align-items: baseline }
  .figures dt { font-size: 0.72rem }
  .figures dt + dd { padding-left: 0.3rem; font-size: 0.95rem; text-align: right }
  .figures dd + dd { grid-column: 1 / -1; text-align: right }
  .tonight { flex-direction: column; font-size: 0.7rem; white-space: nowrap }
}
