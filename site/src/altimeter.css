.altimeter {
  display: grid; grid-template-columns: auto auto; justify-content: space-between; align-items: baseline;
  padding: 0.55rem 0.9rem; border-radius: var(--radius); background: var(--paper); box-shadow: var(--lift);
}

/* A touch screen hands a tap to the nearest thing that responds to one, which mustn't be the compass. */
.altimeter:active { cursor: default }

.altitude, .tally { grid-column: 1 / -1; font-variant-numeric: lining-nums tabular-nums }
.altitude { font-family: var(--font-heading); font-size: 3.2rem; line-height: 1; color: var(--thread) }
.tally { font-size: 0.85rem; color: var(--muted-foreground) }
.forecast { grid-area: 1 / 2; font: italic 1rem/1.3 var(--font-heading) }

@media (width < 33rem) or ((width < 75rem) and (height >= 32rem)) {
  .altimeter { flex: 0 1 9rem; grid-template-columns: auto; padding: 0.4rem 0.6rem }
  .altitude { font-size: 2.2rem }
  .tally { font-size: 0.75rem }
  .forecast { grid-area: auto; font-size: 0.9rem }
}

@media ((width >= 33rem) and (height < 32rem)) or ((width >= 75rem) and (height < 49rem)) {
  .altimeter { column-gap: 0.5rem; padding: 0.25rem 0.6rem }
  .altitude { grid-column: 1; font-size: 1.7rem }
  .tally { grid-column: 2; font-size: 0.75rem; text-align: end }
  .forecast { font-size: 0.9rem; text-align: end }
}
