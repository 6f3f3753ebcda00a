.guide { width: min(38rem, 100% - 2rem); max-width: none; font-size: 0.9rem }
.guide h2 { font-family: var(--font-heading); font-size: 1.5rem; font-weight: 400; outline: none }
ol { display: grid; gap: 0.5rem; margin-block: 0.75rem; padding-inline-start: 1.2rem }
p, li { color: var(--muted-foreground) }
strong { color: var(--foreground) }

.keys { display: grid; grid-template-columns: repeat(auto-fit, minmax(14rem, 1fr)); gap: 0 2rem }
.keys :global(div) { border-bottom: 0; padding-block: 0.2rem }
