.controls { display: flex; gap: 0.5rem; align-items: stretch }
.compass { display: grid; grid-template: repeat(2, 3.3rem) / repeat(2, 3.3rem); gap: 3px }
.others { display: grid; gap: 3px }

button { min-height: 0; height: auto; border: 0 }
.others button { justify-content: start; padding: 0 0.7rem; font-size: 0.85rem }

.way { flex-direction: column; gap: 0; padding: 0; font-weight: 700; line-height: 1.1 }
.way :global(svg) { color: var(--thread); stroke-width: 3 }
.west { border-top-left-radius: 1.4rem }
.north { border-top-right-radius: 1.4rem }
.south { border-bottom-left-radius: 1.4rem }
.east { border-bottom-right-radius: 1.4rem }
.east :global(svg) { rotate: 90deg }
.south :global(svg) { rotate: 180deg }
.west :global(svg) { rotate: 270deg }

@media ((width >= 33rem) and (height < 32rem)) or ((width >= 75rem) and (height < 49rem)) {
  .compass { grid-template: repeat(2, 2.75rem) / repeat(2, 2.75rem) }
  .others { flex: 1 }
}

/* On the narrowest phones this leaves the altimeter the width that it needs. */
@media (width < 23rem) {
  .compass { grid-template-columns: repeat(2, 2.75rem) }
  .others button { padding: 0 0.4rem }
  .others :global(svg) { display: none }
}
