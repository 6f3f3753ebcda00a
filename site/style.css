@import "stet/look";

@palette { color: #58b6e8; gray: cool }

body { background: #04070f }
#tank { display: block; width: min(100vw, 92dvh); aspect-ratio: 1; margin: auto }
