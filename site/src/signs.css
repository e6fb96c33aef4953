text { font-family: var(--font-heading); font-variant-numeric: lining-nums; text-anchor: middle; fill: #33222e }
circle, rect { fill: var(--paper); stroke: var(--stone-line); stroke-width: 3 }

.name { font-style: italic }
.rise { font-weight: 700 }
.turn { fill: none; stroke: var(--thread); stroke-width: 8; stroke-linecap: round; stroke-linejoin: round }

.signboard rect { stroke: none; opacity: 0.85 }
.wanted rect { fill: var(--thread); opacity: 1 }
.wanted text { fill: white; font-weight: 700 }
