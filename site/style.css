@import "stet/look";
@import "./weather.css";

@palette { color: #b8402e; gray: warm }

:root {
  --font-heading: "Iowan Old Style", "Palatino Linotype", Palatino, Charter, Georgia, serif;
  --radius: 0.5rem;
  --paper: #fdf8ee;
  --rule: #ddd1bc;
  --thread: #c2301f;
  --lift: 0 1px 6px #1c183833;
}

main { display: grid; grid-template: 100dvh / minmax(0, 1fr) 23rem; background: var(--paper) }
.stage { position: relative; outline: none; overflow: hidden }

.corner { position: absolute; margin: 1rem }
.top-left { top: 0; left: 0 }
.bottom-left { bottom: 0; left: 0 }
.speech { bottom: 2.6rem; right: 0; pointer-events: none }

.eyebrow { font: 600 0.7rem/1.4 var(--font-sans); letter-spacing: 0.1em; text-transform: uppercase; color: var(--muted-foreground) }
.aside { margin: 0.6rem 0 0; font-size: 0.85rem; color: var(--muted-foreground) }

.toasts { --toasts-inset: auto 0.5rem 0.5rem auto }

@media (width < 52rem) {
  main { grid-template: max(72dvh, 22rem) auto / minmax(0, 1fr) }
  .corner { margin: 0.5rem }
  .speech { bottom: 7.2rem }
}
