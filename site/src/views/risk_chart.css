figure { margin: 0 }

.frame { position: relative; height: 6rem; margin: 0.7rem 0 1.5rem 1.4rem; font-size: 0.66rem; color: var(--muted-foreground) }
.level { position: absolute; inset-inline: 0; border-top: 1px solid #ffffff12 }
.level span { position: absolute; right: calc(100% + 0.35rem); translate: 0 -55%; white-space: nowrap }
.frame :global(.month) { position: absolute; top: 100%; padding-left: 0.25rem; border-left: 1px solid #ffffff30 }

svg { position: absolute; width: 100%; height: 100%; overflow: visible }
path { fill: none; stroke: currentColor; stroke-width: 1.5; vector-effect: non-scaling-stroke }

.area { fill: var(--frosted); fill-opacity: 0.15; stroke: none }
.series { color: var(--frosted) }
.risk { color: var(--doubtful); stroke-dasharray: 5 4 }
.start { color: var(--foreground) }

/* The deadline is drawn first, and is wider, so it still shows when she starts on it. */
.deadline { color: var(--plan); stroke-width: 4; stroke-dasharray: 3 3 }

.key i.risk { height: 0; border-top: 2px dashed; border-radius: 0 }
.key i.start { width: 0; height: 1rem; border-left: 2px solid }
.key i.deadline { width: 4px; height: 15px; border-radius: 0; background: repeating-linear-gradient(currentColor 0 3px, transparent 3px 6px) }
