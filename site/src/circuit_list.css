ul { margin: 0; padding: 0; max-height: 18rem; overflow-y: auto }
li { display: flex; align-items: center; gap: 0.35rem; padding: 0.25rem 0; border-bottom: 1px solid var(--rule) }
li > div { flex: 1; display: grid; line-height: 1.25 }
strong { font-family: var(--font-heading) }
small { color: var(--muted-foreground) }
button { flex: none; gap: 0.2rem; width: 3.6rem; padding: 0; font-weight: 700 }

.sketch { flex: none; width: 3.4rem; height: 3.4rem; fill: none; stroke-linecap: round; stroke-linejoin: round }
.others { stroke: var(--rule); stroke-width: 80 }
.lap { stroke: var(--thread); stroke-width: 110 }
