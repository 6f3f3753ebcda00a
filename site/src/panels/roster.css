/* The rows close up when the window is short, so that a full tank's all show. */
.roster {
  display: grid;
  grid-auto-rows: minmax(1.3rem, 1.9rem);
  gap: 1px;
  min-height: 0;
  margin: 0;
  padding: 0;
  list-style: none;
}

.resident {
  display: flex;
  align-items: center;
  gap: 0.5rem;
  width: 100%;
  height: 100%;
  padding: 0 0.75rem;
  border-radius: 8px;
  font-size: 0.9rem;
}

.resident:hover { background: var(--card) }
.resident[aria-pressed="true"] { background: var(--muted) }
.resident.gooseberry { color: var(--gooseberry) }
.berry { flex: none; width: 1.5rem; fill: none; stroke: currentColor; stroke-width: 1.5; stroke-linecap: round }
.resident .torn { color: var(--harm) }

.meals { display: flex; gap: 3px; margin-inline-start: auto }
.meals i { width: 7px; height: 7px; border-radius: 50%; background: #283a58; transition: background 0.4s }
.meals .eaten { background: var(--food) }
.full .meals .eaten { background: var(--good) }
