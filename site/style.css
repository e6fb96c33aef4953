@import "stet/look";

@palette { color: #b8402e; gray: warm }

:root {
  color-scheme: only light;
  --font-heading: "Iowan Old Style", "Palatino Linotype", Palatino, Charter, Georgia, serif;
  --radius: 0.5rem;
  --paper: #fdf8ee;
  --thread: #c2301f;
  --lift: 0 1px 6px #1c183833;
  --stone-top: #fff4de;
  --stone-lit: #f0b992;
  --stone-shaded: #b9756f;
  --stone-line: color-mix(in oklab, var(--stone-shaded) 75%, #1c1838);
  --roof: #3f9c9a;
  --window: #59394f;
}

.stage { position: relative; height: 100dvh; overflow: hidden; background: linear-gradient(#8ecbe0, #fbeed7) }

.corner { position: absolute; margin: 1rem }
.top-left { top: 0; left: 0 }
.bottom-left { bottom: 0; left: 0 }
