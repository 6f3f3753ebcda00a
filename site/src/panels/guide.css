.guide { width: min(38rem, 100% - 2rem); max-width: none; font-size: 0.9rem }
h2 { font-family: var(--font-heading); font-size: 1.5rem; font-weight: 400; outline: none }
ol { display: grid; gap: 0.5rem; margin: 0; padding-inline-start: 1.2rem }
p, li { color: var(--muted-foreground) }
strong { color: var(--foreground) }
