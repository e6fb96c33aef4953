.notebook { display: flex; flex-direction: column; gap: 0.8rem; padding: 1.1rem 1.25rem; overflow-y: auto; background: var(--paper); box-shadow: var(--lift); z-index: 1 }
.notebook > :global(*) { flex: none }
h1 { margin: 0; font: italic 600 1.6rem/1.1 var(--font-heading) }
.tools { display: flex; gap: 0.15rem }
.unsaved { margin: -0.45rem 0; font-size: 0.85rem; font-weight: 600; line-height: 1.25; color: var(--thread) }
h2 { margin: 0 0 0.3rem; padding-bottom: 0.2rem; border-bottom: 1px solid var(--rule) }
header { display: flex; align-items: end; gap: 0.5rem; margin-top: -0.4rem }
header h2 { flex: 1 }

/* In a tall window it's all in sight at once, and the circuits and the map each scroll by themselves. */
@media (width >= 52rem) {
  :global(.tall) section { display: flex; flex-direction: column; min-height: 0 }
  :global(.tall) .notebook > .circuits { flex: 0 1 auto }
  :global(.tall) .notebook > .map { flex: 1 0 15rem }
  :global(.tall) .notebook > .map:has(:global(.seeking)) { flex-basis: 17rem }
}
