.sky, .air, .drift, .lights { position: absolute; inset: 0; overflow: hidden; pointer-events: none }
.air { background: linear-gradient(var(--sky-high), var(--sky-low) 90%); transition: --sky-high 0.8s, --sky-low 0.8s }

.orb {
  position: absolute; top: var(--orb-top, 9%); left: 54%; width: min(11vmin, 6rem); aspect-ratio: 1;
  border-radius: 50%; color: var(--orb, transparent); background: currentColor;
  box-shadow: 0 0 0 2.5vmin color-mix(in srgb, currentColor 18%, transparent), 0 0 12vmin currentColor;
  transition: top 1.5s, color 1.2s;
}

.lights {
  opacity: var(--lights, 0); transition: opacity 1.2s; transform: skewY(-12deg) scale(1.2);
  background: radial-gradient(45% 14% at 28% 26%, #5cf2b4aa, transparent), radial-gradient(50% 13% at 75% 46%, #a67cf599, transparent), radial-gradient(60% 10% at 45% 66%, #5cdcf266, transparent);
}

.cloud { position: absolute; fill: white; opacity: var(--clouds, 0.45); transition: opacity 1.2s; animation: sway 45s ease-in-out infinite alternate }

/* Each mote fades in, travels by --travel and fades out. */
.drift { animation: appear 1.2s }
i { position: absolute; width: 0.5em; height: 0.5em; border-radius: 50%; animation: travel var(--time, 8s) linear infinite }

.petals i { --travel: 34vw, 18vh; --spin: 500deg; width: 0.8em; border-radius: 100% 0; background: #f2779f }
.leaves i { --travel: -16vw, 36vh; --spin: 620deg; width: 1.1em; height: 0.7em; border-radius: 100% 0; background: #c4501f }
.snow i { --travel: 4vw, 30vh; background: white }
.stars i { --time: 5s; width: 0.2em; height: 0.2em; background: #fffbe0 }
.sparks i { --travel: 4vw, -6vh; --time: 4s; width: 0.35em; height: 0.35em; background: #f6ff9c; box-shadow: 0 0 0.8em 0.25em #d6f25aaa }
.bubbles i { --travel: 2vw, -34vh; width: 1em; height: 1em; border: 1.5px solid #e2fffccc; background: #ffffff22 }
.rain i { --travel: -6vh, 42vh; --time: 0.7s; width: 1.5px; height: 1.7em; background: #f2f8ffcc; rotate: 5deg }
.fog i { --travel: 20vw, 0; --time: 20s; width: 50em; height: 11em; margin-left: -30em; background: radial-gradient(closest-side, #ffffffb0, transparent) }
.birds i { --travel: 36vw, -8vh; --time: 22s; width: 1.3em; height: 0.5em; border-radius: 0; background: #33222e99; clip-path: polygon(0 20%, 28% 0, 50% 55%, 72% 0, 100% 20%, 74% 35%, 50% 100%, 26% 35%) }

@keyframes appear { from { opacity: 0 } }
@keyframes sway { to { translate: 6vw 0 } }
@keyframes travel {
  from { opacity: 0 }
  20%, 80% { opacity: 1 }
  to { opacity: 0; transform: translate(var(--travel, 0)) rotate(var(--spin, 0deg)) }
}

@media (prefers-reduced-motion: reduce) {
  i, .cloud { animation: none }
}
