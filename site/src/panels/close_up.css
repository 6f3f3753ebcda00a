.close-up {
  display: grid;
  grid-template-columns: 1fr 1fr;
  align-items: center;
  gap: 0.15rem 0.6rem;
  padding: 0.6rem 0.75rem 0.75rem;
  border: 1px solid var(--line);
  border-radius: 14px;
  background: linear-gradient(#081831, #050d1d);
  font-size: 0.8rem;
}

canvas { width: 100%; aspect-ratio: 1; margin-bottom: 0.4rem }
hgroup { display: grid; gap: 0.1rem }
h3 { font-family: var(--font-heading); font-size: 1.4rem; font-weight: 400 }
p { grid-column: 1 / -1; margin: 0; color: var(--muted-foreground) }
.tonight { color: var(--foreground) }
button { grid-column: 1 / -1; justify-self: start; font-size: inherit }
.by-hand { color: var(--food) }

/* On a small laptop, the picture gives up some room to the roster. */
@media (min-width: 1041px) and (max-height: 760px) {
  .close-up { grid-template-columns: 5rem 1fr; padding-block: 0.4rem; line-height: 1.25 }
  canvas { margin-bottom: 0 }
}
