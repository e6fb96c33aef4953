.guest-book { --background: var(--paper); width: 46rem }
.guest-book :global(tr) { --row-background: var(--paper) }

/* On a phone a row is a card. Its button comes last, and on a narrow one the room needs a line to itself. */
.guest-book :global(td:has(button)) { order: 9 }

@media (width < 33rem) {
  .guest-book :global(td.room) { flex-basis: 100% }
}
