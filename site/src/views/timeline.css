.timeline { --legend: 8.5rem; --axis: 3.2rem; --gutter: calc(var(--legend) + var(--axis)) }

header { display: flex; flex-wrap: wrap; align-items: center; gap: 0.5rem; margin-bottom: 0.5rem }
.timeline header h2 { min-width: 5.2rem; font-size: 1.4rem; color: var(--tender) }
header .hint { flex: 1 1 14rem; margin-left: 0.3rem }

.ruler { position: relative; height: 2.3rem; margin: 0.25rem 0 0 var(--gutter) }

.ruler :global(.month) {
  position: absolute;
  height: 1.6rem;
  padding-left: 0.3rem;
  border-left: 1px solid #ffffff30;
  font-size: 0.72rem;
  color: var(--muted-foreground);
}

/* The slider overhangs by half its thumb, so that the thumb is centered on the needle. */
.ruler .slider {
  --inset: calc(var(--half-day) - 8px);
  position: absolute;
  top: 1rem;
  left: var(--inset);
  width: calc(100% - 2 * var(--inset));
  max-width: none;
  height: 1.2rem;
  min-height: 0;
  margin: 0;
}

.tracks { position: relative; display: grid; gap: 0.55rem; padding-top: 0.4rem; user-select: none }

.timeline :global(.track) { display: grid; grid-template-columns: var(--gutter) minmax(0, 1fr) }
.timeline :global(.legend) { display: grid; align-content: center; font-size: 0.82rem; line-height: 1.3 }
.timeline :global(.legend h3) { margin: 0; font: inherit; color: var(--muted-foreground) }
.timeline :global(.legend b) { color: var(--plan, inherit); font-weight: 600 }
.timeline :global(.legend small) { font-size: 0.7rem }

.footnote { margin-top: 0.7rem }

.scrubber { position: absolute; inset: 0 0 0 var(--gutter); cursor: ew-resize; touch-action: pan-y }

.needle {
  position: absolute;
  inset-block: 0;
  width: 1px;
  background: #fff;
  box-shadow: 0 0 6px 1px var(--tender);
  pointer-events: none;
}

@media (max-width: 700px) {
  .timeline { --legend: 0rem; --axis: 2.6rem }
  header .hint { order: 1; margin: 0 }
  header .segmented { margin-left: auto }
  .timeline header h2 { min-width: 4.2rem; font-size: 1.2rem }

  /* Each legend moves above its chart, and hides the needle that would run through its words. */
  .timeline :global(.legend) {
    grid-column: 1 / -1;
    z-index: 1;
    display: flex;
    align-items: baseline;
    gap: 0 0.6rem;
    margin-bottom: 0.3rem;
    background: var(--panel);
    white-space: nowrap;
    overflow: hidden;
    pointer-events: none;
  }

  .timeline :global(.legend + *) { grid-column: 2 }
  .crowded :global(.month:nth-child(even)) { display: none }
}
