.diary { display: grid; gap: 0.9rem; margin: 0; padding: 0; list-style: none }
header { display: flex; align-items: baseline; justify-content: space-between }
h3 { font-family: var(--font-heading); font-size: 1.05rem; font-weight: 400 }
p { margin: 0.15rem 0 0; font-size: 0.87rem }
.blank { color: var(--muted-foreground) }
