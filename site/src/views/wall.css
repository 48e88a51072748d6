.wall {
  --height: 12.5rem;
  display: grid;
  grid-auto-rows: min(calc(var(--height) / var(--courses)), 1.6rem);
  align-content: end;
  height: var(--height);
  margin: 0;
  padding: 0;
  list-style: none;
}

.course {
  display: grid;
  grid-template-columns: 1.1rem 1fr 5.4rem;
  gap: 0.5rem;
  align-items: center;
  margin: 0;
  font-size: 0.72rem;
  line-height: 1;
  color: var(--muted-foreground);
}

.course-number { text-align: right }
.doomed { color: var(--frosted); font-weight: 700 }
.state { white-space: nowrap }

.bed { position: relative; height: 100% }
.unlaid .bed { border: 1px dashed #ffffff1c; border-bottom: 0 }

/* The mortar is the background that shows between the stones. */
.bed svg {
  position: absolute;
  height: 100%;
  background: var(--hard);
  fill: #3b424c;
}

.course:nth-child(even) svg { fill-opacity: 0.93 }

.tender { color: var(--tender) }
.tender svg {
  z-index: 1;
  background: color-mix(in oklch, #ffeaa0 var(--glow), #d9690f);
  fill: color-mix(in oklab, #c9741c var(--glow), #3b3a3c);
  box-shadow: 0 0 1.3rem color-mix(in srgb, #ff9d2eb0 var(--glow), transparent);
}

.frosted { color: var(--frosted); font-weight: 600 }
.frosted svg {
  z-index: 2;
  background: repeating-linear-gradient(115deg, var(--frosted) 0 5px, #ffe1e7 5px 6px, #40111f 6px 9px);
  fill: #562a3a;
}

.covers { position: absolute; inset: 0 -3px; z-index: 3; display: flex; gap: 2px }

.cover {
  border: 1px solid var(--cover);
  border-radius: 3px;
  background: repeating-linear-gradient(45deg, #5fe0d0a0 0 1px, transparent 1px 6px);
}

.covers .cover {
  flex: 1;
  display: grid;
  place-content: center;
  min-width: 0;
  overflow: hidden;
  color: #fff;
  font-weight: 700;
  text-shadow: 0 0 3px #000, 0 0 3px #000;
}

.fresh { background: linear-gradient(90deg, #ffeaa0, #d9690f) }
.set { background: var(--hard) }
.lost { background: var(--frosted) }

/* On a phone both walls stay side by side, and their words are left to screen readers. */
@container (max-width: 15rem) {
  .wall { --height: 10rem }
  .course { position: relative; grid-template-columns: 0.8rem 1fr; font-size: 0.6rem }
  .state { position: absolute; clip-path: inset(50%) }
}
