@import "stet/look";

@palette { color: #b8402e; gray: warm }

:root {
  --stone-top: #fff4de;
  --stone-lit: #f0b992;
  --stone-shaded: #b9756f;
  --stone-line: color-mix(in oklab, var(--stone-shaded) 75%, #1c1838);
  --roof: #3f9c9a;
  --window: #59394f;
}

.drawing { display: block; width: 100%; height: 100dvh; background: linear-gradient(#8ecbe0, #fbeed7) }
