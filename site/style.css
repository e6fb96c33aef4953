@import "stet/look";
@import "./weather.css";

@palette { color: #b8402e; gray: warm }

:root {
  --font-heading: "Iowan Old Style", "Palatino Linotype", Palatino, Charter, Georgia, serif;
  --radius: 0.5rem;
  --paper: #fdf8ee;
  --rule: #ddd1bc;
  --thread: #c2301f;
  --sought: #1657c8;
  --lift: 0 1px 6px #1c183833;
}

main { display: grid; grid-template: 100dvh / minmax(0, 1fr) 23rem; background: var(--paper) }
.stage { position: relative; outline: none; overflow: hidden }

/* What floats over the drawing. The panels and buttons keep the pointer from it, and the space round them doesn't. */
.instruments, .speech, .give-away { position: absolute }
.instruments, .speech { pointer-events: none }
.altimeter, .speech > * { pointer-events: auto }
.instruments { inset: auto auto 1rem 1rem; display: grid; gap: 0.5rem }
.speech { inset: auto 1rem 1rem 17rem; display: flex; justify-content: end }
.give-away { inset: 0.5rem auto auto 0.5rem }
.stage .zoomable-buttons { inset: 0.5rem 0.5rem auto auto; z-index: 1 }
.stage button { background: var(--paper); box-shadow: var(--lift); pointer-events: auto }
.stage button:hover:enabled { background: white }
.toasts { --toasts-inset: auto 0.5rem 0.5rem auto }

dialog { background: var(--paper) }
dialog h2 { font: 600 1.4rem/1.2 var(--font-heading); outline: none }

.eyebrow { font: 600 0.7rem/1.4 var(--font-sans); letter-spacing: 0.1em; text-transform: uppercase; color: var(--muted-foreground) }
.aside { margin: 0.4rem 0 0; font-size: 0.85rem; color: var(--muted-foreground) }

/* A narrow stage has no room beside the drawing, so the instruments go in a row below it. */
@media (width < 33rem) or ((width < 75rem) and (height >= 32rem)) {
  .instruments { inset: auto 0.5rem 0.5rem; display: flex; justify-content: space-between }
  .speech { inset: auto 0.5rem 7.7rem }
}

/* Where a column of instruments has little height, it's made smaller to keep clear of the stairs. */
@media ((width >= 33rem) and (height < 32rem)) or ((width >= 75rem) and (height < 49rem)) {
  .instruments { inset: auto auto 0.5rem 0.5rem; gap: 0.3rem; width: 13.25rem }
}

@media (width >= 33rem) and (height < 32rem) {
  .speech { inset: auto 0.5rem 0.5rem 14.25rem }
  .stage .zoomable-buttons { flex-direction: column }
}

@media (width < 52rem) or (height < 32rem) {
  main { display: block }
  .stage { height: 88dvh }
}

/* On a phone the stage stays in sight, so that a lap that's begun from the notebook can be watched. */
@media (width < 52rem) and (orientation: portrait) {
  .stage { position: sticky; top: -2.75rem; z-index: 2; height: 72dvh }
  .notebook :is(button, .mark, .seeking) { scroll-margin-top: 72dvh }
}

/* In a tall window the map is in the corner, so the toasts go over the sky. */
@media (width >= 52rem) {
  .tall .toasts { --toasts-inset: 3rem 23.5rem auto auto }
}
