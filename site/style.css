@import "stet/look";
@import "./weather.css";

@palette { color: #b8402e; gray: warm }

:root {
  --font-heading: "Iowan Old Style", "Palatino Linotype", Palatino, Charter, Georgia, serif;
  --radius: 0.5rem;
  --paper: #fdf8ee;
  --rule: #ddd1bc;
  --thread: #c2301f;
  --lift: 0 1px 6px #1c183833;
}

main { display: grid; grid-template: 100dvh / minmax(0, 1fr) 23rem; background: var(--paper) }
.stage { position: relative; outline: none; overflow: hidden }

/* What floats over the drawing. Only the buttons keep the pointer from it. */
.instruments, .speech, .give-away { position: absolute }
.instruments, .speech { pointer-events: none }
.instruments { inset: auto auto 1rem 1rem; display: grid; gap: 0.5rem }
.speech { inset: auto 1rem 1rem 17rem; display: flex; justify-content: end }
.give-away { inset: 0.5rem auto auto 0.5rem }
.stage .zoomable-buttons { inset: 0.5rem 0.5rem auto auto }
.stage button { background: var(--paper); box-shadow: var(--lift); pointer-events: auto }
.stage button:hover:enabled { background: white }
.toasts { --toasts-inset: auto 0.5rem 0.5rem auto }

.eyebrow { font: 600 0.7rem/1.4 var(--font-sans); letter-spacing: 0.1em; text-transform: uppercase; color: var(--muted-foreground) }
.aside { margin: 0.4rem 0 0; font-size: 0.85rem; color: var(--muted-foreground) }

@media (width < 52rem) {
  main { grid-template: max(72dvh, 22rem) auto / minmax(0, 1fr) }
  .instruments { inset: auto 0.5rem 0.5rem; display: flex; justify-content: space-between }
  .speech { inset: auto 0.5rem 7.7rem }
}
