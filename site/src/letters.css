p, h2 { margin: 0 }
.speaker { display: flex; gap: 0.75rem; align-items: center }
.remark { font: italic 1.05rem/1.35 var(--font-heading) }
.gap, .count, .score { font-size: 0.9rem; color: var(--muted-foreground) }

.invitation {
  display: grid; gap: 0.55rem; padding: 0.9rem 1rem;
  background: white; border: 1px solid var(--rule); outline: 1px solid var(--rule); outline-offset: -5px;
}
.request { font: 1.12rem/1.3 var(--font-heading); font-variant-numeric: lining-nums }
.height { font-size: 1.3em; line-height: 1; color: var(--thread) }
.progress { display: flex; justify-content: space-between; align-items: center; margin: -0.5rem -0.5rem -0.25rem 0 }
.count { text-wrap: balance }
.watching { color: var(--thread) }
.hint, .watching { padding-top: 0.5rem; border-top: 1px dashed var(--rule); font-size: 0.9rem }

.doorstep { max-width: 23rem; padding: 0.6rem 0.9rem; border-radius: var(--radius); background: var(--paper); box-shadow: var(--lift) }
.doorstep .gap { color: var(--thread); line-height: 1.3 }

.welcome { --portrait: 8rem; display: grid; gap: 0.7rem; justify-items: center; text-align: center }
.hosts { --portrait: min(3rem, 12vw); display: flex; justify-content: center; gap: 0.4rem; width: 100%; padding-top: 0.9rem; border-top: 1px solid var(--rule) }
.welcome .row { justify-content: center }
.welcome h2 { font-size: 1.7rem }
.welcome .remark { font-size: 1.2rem }

@media (prefers-reduced-motion: no-preference) {
  .invitation, .doorstep { animation: arrive 0.4s }
}

@media (width < 52rem) or (height < 32rem) {
  .doorstep { --portrait: 2.4rem; padding: 0.4rem 0.6rem }
  .doorstep .remark { font-size: 0.9rem; line-height: 1.2 }
  .doorstep .gap { font-size: 0.75rem }
}

/* The greeting has to fit above its button, which has the focus. */
@media (height < 32rem) {
  .welcome { --portrait: 2.4rem; gap: 0.3rem; font-size: 0.9rem }
  .welcome h2 { font-size: 1.2rem }
  .welcome .remark { font-size: 0.9rem }
  .hosts { display: none }
}

@keyframes arrive { from { opacity: 0; translate: 0 0.6rem } }
