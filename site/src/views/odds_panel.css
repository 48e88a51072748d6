header, .sides {
  display: grid;
  grid-template-columns: repeat(auto-fit, minmax(min(100%, max(25rem, 40%)), 1fr));
  gap: 0.75rem 2.75rem;
}

.side, .results { display: grid; grid-template-columns: minmax(0, 1fr); gap: 0.7rem; align-content: start }
.side { container-type: inline-size; padding-top: 0.7rem; border-top: 1px solid var(--line) }

.heading { display: flex; align-items: center; gap: 0.6rem; height: 1.6rem }
h3 { margin: 0 }

.summary { grid-template-columns: 1fr 1fr }
.too-risky { color: var(--doubtful) }
