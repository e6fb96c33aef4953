.guest-book { --background: var(--paper); width: 46rem }
.guest-book :global(tr) { --row-background: var(--paper) }

/* On a phone a row is a card, and its button comes last. */
.guest-book :global(td:has(button)) { order: 9 }
