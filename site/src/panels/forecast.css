.paths { gap: 0.4rem; color: var(--muted-foreground); font-size: 0.8rem }
.horizon { margin-top: -0.3rem }

dl { display: grid; gap: 0.1rem; margin: 0; font-size: 0.85rem }
dl div { display: flex; justify-content: space-between; gap: 0.5rem }
dt { display: flex; align-items: center; gap: 0.4rem; color: inherit; font-size: inherit; font-weight: 400 }
dd { margin: 0; color: var(--muted-foreground); text-align: end }

/* These are the colors of the paths in paint/paths.stet. */
dt::before { content: ""; width: 0.6rem; height: 3px; border-radius: 2px; background: var(--tone) }
.adult { --tone: #c4a5ff }
.hatchling { --tone: #6ee7d8 }
.gooseberry { --tone: var(--gooseberry) }
.prey { --tone: repeating-linear-gradient(135deg, #bed678 0 1px, transparent 1px 3px) }
.prey::before { height: 0.6rem; border-radius: 0 }

.verdict-thriving { color: var(--good) }
.verdict-stranded,
.verdict-hungry { color: #f3d77a }
.verdict-scraping,
.knocked { color: var(--harm) }

/* It keeps its height as the advice changes, so that the buttons below it stay put. */
.advice { min-height: 5lh; margin: 0; color: var(--muted-foreground); font-size: 0.8rem; line-height: 1.3 }

dl,
.advice { transition: opacity 0.2s }
.stale { opacity: 0.55 }

/* On a small laptop, its four lines close up to leave room for the buttons below. */
@media (min-width: 1041px) and (max-height: 715px) {
  dl { gap: 0; line-height: 1.25 }
}
