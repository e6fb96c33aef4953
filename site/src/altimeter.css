.altimeter { display: grid; min-width: 9.5rem; padding: 0.7rem 1rem; border-radius: var(--radius); background: var(--paper); box-shadow: var(--lift) }
.altitude { font: 700 3.4rem/1 var(--font-heading); font-variant-numeric: lining-nums tabular-nums; color: var(--thread) }
.tally { font-size: 0.85rem; font-variant-numeric: tabular-nums; color: var(--muted-foreground) }
.forecast { font: italic 1rem/1.5 var(--font-heading) }

@media (width < 52rem) {
  .altimeter { min-width: 0; padding: 0.4rem 0.7rem }
  .altitude { font-size: 2rem }
  .tally { font-size: 0.75rem }
}
