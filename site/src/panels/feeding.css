.floating { --tone: var(--food) }
.eaten { --tone: var(--good) }
.filtered { --tone: #64789c }

.feed {
  border-color: transparent;
  background: var(--food);
  color: #2a1602;
  font-weight: 600;
}

.feed:hover:enabled { background: #ffd095 }

.ledger-bar {
  display: flex;
  height: 5px;
  overflow: hidden;
  border-radius: 3px;
  background: var(--line);
}

.ledger-bar span { background: var(--tone) }

.ledger {
  display: flex;
  justify-content: space-between;
  margin: 0;
  font-size: 0.8rem;
}

.ledger div { display: flex; gap: 0.35rem }
.ledger dt { color: var(--muted-foreground); font-size: inherit; font-weight: 400 }
.ledger dd { margin: 0; color: color-mix(in srgb, var(--tone), white 25%); font-weight: 600 }
