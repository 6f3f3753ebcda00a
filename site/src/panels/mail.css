.letter {
  display: grid;
  gap: 0.6rem;
  padding: 0.75rem;
  border: 1px solid var(--line);
  border-radius: 14px;
  background: var(--card);
  font-size: 0.87rem;
}

h3 { font-family: var(--font-heading); font-size: 1.25rem; font-weight: 400 }
p { margin: 0; color: var(--muted-foreground) }
.letter p { font-family: var(--font-heading); font-size: 1rem; font-style: italic }

dl { display: grid; grid-template-columns: auto 1fr; gap: 0.35rem 0.75rem; margin: 0 }
dt { color: var(--muted-foreground); font-size: inherit; font-weight: 400 }
dd { margin: 0 }

.row { --gap: 0.35rem }
