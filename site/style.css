@import "stet/look";
@import "./weather.css";

@palette { color: #b8402e; gray: warm }

:root {
  color-scheme: only light;
  --font-heading: "Iowan Old Style", "Palatino Linotype", Palatino, Charter, Georgia, serif;
  --radius: 0.5rem;
  --paper: #fdf8ee;
  --thread: #c2301f;
  --lift: 0 1px 6px #1c183833;
}

.stage { position: relative; height: 100dvh; overflow: hidden }

.corner { position: absolute; margin: 1rem }
.top-left { top: 0; left: 0 }
.bottom-left { bottom: 0; left: 0 }

.eyebrow { font: 600 0.7rem/1.4 var(--font-sans); letter-spacing: 0.1em; text-transform: uppercase; color: var(--muted-foreground) }
