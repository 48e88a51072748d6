.weeks { display: flex }

.weeks button {
  flex: 1 1 0;
  display: flex;
  align-items: center;
  justify-content: center;
  min-width: 0;
  height: 1.5rem;
  min-height: 0;
  padding: 0;
  border: 1px solid var(--panel);
  border-radius: 4px;
  background: #1b2636;
  color: #5d7899;
  font-size: 0.7rem;
  overflow: hidden;
}

.weeks :global(svg) { max-width: 85% }
.weeks button:hover { background: #2b4463; color: var(--cold) }
.weeks button[aria-pressed="true"] { background: var(--cold); color: #0b2038 }

.snap-buttons { display: grid; grid-template-columns: 1fr auto; gap: 0.4rem }
