.first-tip { max-width: 23rem; margin: 0; padding: 0.6rem 0.9rem; border-radius: var(--radius); background: var(--paper); box-shadow: var(--lift); font: 1.05rem/1.3 var(--font-heading) }

/* In a small stage it has to fit below the gate, where she stands. */
@media (width < 75rem) or (height < 49rem) {
  .first-tip { max-width: none; padding: 0.3rem 0.6rem; font-size: 0.8rem }
}

@media (height < 20rem) or ((width < 23rem) and (height < 34rem)) {
  .first-tip span { display: none }
}
