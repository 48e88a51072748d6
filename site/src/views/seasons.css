.strip { position: relative; width: clamp(11rem, 29vw, 32rem); height: 1.5rem }
.strip svg { display: block; width: 100%; height: 100% }

/* The strip gives way to the settings beside the table and the figures in it, which take 55rem. */
@media (min-width: 1000px) {
  .strip { max-width: max(9rem, 100vw - 55rem) }
}

.strip :global(.month) {
  position: absolute;
  top: 10%;
  padding-left: 0.25rem;
  border-left: 1px solid #0008;
  font-size: 0.66rem;
  line-height: 1.2rem;
  color: #fff;
}

.safe { fill: var(--good-fill); background: var(--good-fill) }
.frosted { fill: var(--frosted-fill); background: var(--frosted-fill) }
.unfinished { fill: var(--late-fill); background: var(--late-fill) }
.start { fill: #fff; background: #fff }
.key i.start { width: 3px; height: 0.9rem }
