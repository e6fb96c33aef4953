p { margin: 0 }
.find { margin-bottom: 0.3rem }

.finder { width: 24rem }
.fields { display: grid; grid-template-columns: minmax(0, 3fr) minmax(0, 2fr); gap: 0.75rem }
.rule { font-size: 0.85rem; color: var(--muted-foreground) }
.problem { color: var(--thread) }

.seeking { display: flex; flex-wrap: wrap; align-items: center; margin-bottom: 0.3rem; outline: none }
.seeking button { padding-inline: 0.4rem }
.words { flex: 1; display: grid; line-height: 1.2; white-space: nowrap }
.words b { font-family: var(--font-heading); font-variant-numeric: lining-nums; color: var(--sought) }
.words span { font-size: 0.85rem; color: var(--muted-foreground) }
.buttons { display: flex }
.directions { flex-basis: 100%; margin-top: 0.2rem; font-size: 0.85rem; line-height: 1.3 }
