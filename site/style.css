@import "stet/look";

@palette { color: #58b6e8; gray: cool }

:root { --font-size: 15px }

/* The room is always dark, as the rooms that jellies are shown in are. */
html,
body { background: #040812 }

.room {
  --background: #040812;
  --foreground: #dfe9f7;
  --muted-foreground: #8fa3c0;
  --card: #0b1424;
  --popover: #0e192d;
  --muted: #131f35;
  --accent: #172642;
  --secondary: #131f35;
  --line: #1a2840;
  --border: #22334f;
  --food: #ffbe73;
  --gooseberry: #ff78b4;
  --good: #7fe0b8;
  --harm: #ff8b8b;
  --font-heading: "Iowan Old Style", "Palatino Linotype", Palatino, Georgia, serif;

  display: grid;
  grid-template:
    "masthead stage controls" auto
    "residents stage controls" minmax(0, 1fr)
    / clamp(16.5rem, 21vw, 21rem) minmax(0, 1fr) clamp(17rem, 21vw, 21rem);
  gap: 1rem 0.5rem;
  height: 100dvh;
  padding: 1.1rem 1.25rem;
  background: radial-gradient(circle at 50% 46%, #0b1a33, var(--background) 62%);
  font-variant-numeric: tabular-nums;
}

.room :is(h1, h2, h3) { letter-spacing: 0 }

.masthead { grid-area: masthead; padding-inline: 0.25rem }
.masthead h1 { font-size: 1.5rem; font-weight: 400; line-height: 1.15 }
.masthead p { margin-top: 0.35rem; color: var(--muted-foreground); font-size: 0.87rem }

.controls { grid-area: controls }
.residents {
  grid-area: residents;
  display: grid;
  grid-template-rows: auto minmax(0, 1fr);
  gap: 0.5rem;
  min-height: 0;
}

.residents [role="tablist"] { gap: 0.8rem; margin-inline: 0.25rem }
.residents .waiting {
  padding-inline: 0.35rem;
  border-radius: 1rem;
  background: var(--good);
  color: var(--background);
  font-size: 0.75rem;
  font-weight: 600;
}

.residents .panel { gap: 0.5rem }

/* News goes in a corner, where it covers none of the water. */
.toasts { --toasts-inset: auto auto 1rem 1rem; max-width: 19rem; font-size: 0.87rem }

.panel {
  display: flex;
  flex-direction: column;
  gap: 1.1rem;
  min-height: 0;
  padding: 0.25rem;
  overflow-y: auto;
  scrollbar-width: thin;
}

.panel section { display: grid; gap: 0.55rem }
.panel section > header { display: flex; align-items: baseline; justify-content: space-between }
.panel h2 { font-family: var(--font-heading); font-size: 1.25rem; font-weight: 400 }
.panel small { color: var(--muted-foreground); font-size: 0.8rem }

.stage {
  grid-area: stage;
  position: relative;
  display: grid;
  place-items: center;
  container-type: size;
}

.porthole { position: relative; width: 100cqmin }
#tank { display: block; width: 100%; aspect-ratio: 1 }

.drain-label {
  position: absolute;
  inset: 0 0 auto;
  color: var(--muted-foreground);
  font-size: max(9px, 1.5cqmin);
  letter-spacing: 0.2em;
  line-height: 1;
  text-align: center;
  text-transform: uppercase;
}

.paused {
  position: absolute;
  top: 2%;
  left: 2%;
  color: var(--muted-foreground);
  font-family: var(--font-heading);
  font-style: italic;
}

.toolbar { display: flex; align-items: center; justify-content: space-between; margin-top: auto }

/* A small laptop still shows every control without scrolling. */
@media (min-width: 1041px) and (max-height: 790px) {
  .controls { gap: 0.7rem }
}

@media (min-width: 1041px) and (max-height: 760px) {
  .room { padding-block: 0.5rem }
  .panel { gap: 0.45rem }
  .panel section { gap: 0.25rem }
  .panel .sliders { gap: 0 }
}

@media (min-width: 1041px) and (max-height: 700px) {
  .room { row-gap: 0.1rem }
  .masthead p { margin-top: 0.15rem; font-size: 0.8rem; line-height: 1.25 }
  .residents { gap: 0.25rem }
}

@media (min-width: 1041px) and (max-height: 660px) {
  .controls { gap: 0.25rem }
}

/* On a tablet the tank sits above two columns, and on a phone above one. */
@media (max-width: 1040px) {
  .room {
    grid-template: "masthead masthead" "stage stage" "controls residents" / 1fr 1fr;
    gap: 0.75rem 2rem;
    height: auto;
    min-height: 100dvh;
    background: radial-gradient(circle at 50% 22rem, #0b1a33, var(--background) 30rem);
  }

  .masthead { text-align: center }
  .masthead p { max-width: 34rem; margin-inline: auto }
  .stage { height: min(100vw - 1.5rem, max(62dvh, 20rem)) }
  .panel { overflow: visible }
}

@media (max-width: 620px) {
  .room { grid-template: "masthead" "stage" "controls" "residents" / minmax(0, 1fr); padding: 0.75rem }
}

/* A short, wide window keeps the tank in view, and scrolls everything else beside it. */
@media (max-width: 1040px) and (max-height: 715px) and (orientation: landscape) {
  .room {
    grid-template:
      "stage masthead" "stage controls" "stage residents"
      / minmax(0, 1fr) clamp(17rem, 42vw, 22rem);
    gap: 0.5rem;
    padding: 0.5rem 0.75rem;
    background: radial-gradient(circle at 30% 50dvh, #0b1a33, var(--background) 60dvh);
  }

  .masthead { text-align: start }
  .masthead h1 { font-size: 1.25rem }
  .panel { gap: 0.6rem }
  .panel section { gap: 0.35rem }
  .stage { position: sticky; top: 0.5rem; height: calc(100dvh - 1rem) }
  .toasts { --toasts-inset: auto 1rem 1rem auto }
}
