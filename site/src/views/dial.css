.dial { display: grid; grid-template-columns: auto 1fr auto; gap: 0 0.3rem; align-items: center }

.name, .reading { grid-area: 1 / 1 / 2 / 4; font-size: 0.82rem }
.name { color: var(--muted-foreground) }
.reading { justify-self: end; font-weight: 600 }

.slider { width: 100%; min-width: 0; margin: 0 }

button { width: 1.5rem; height: 1.5rem; min-width: 0; min-height: 0; padding: 0; color: var(--muted-foreground) }

@media (pointer: coarse) {
  button { width: 2.2rem; height: 2.2rem }
}
