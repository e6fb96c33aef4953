.chart { overflow-y: auto; font-size: 10px; fill: #33222e }
svg { display: block; width: 100%; height: auto }
.top { position: sticky; top: 0; background: var(--paper) }
.bottom { position: sticky; bottom: 0 }
.layer rect { fill: #f3ecdd }
.layer.seen rect { fill: color-mix(in oklab, var(--sky-high) 42%, white) }
.scale { text-anchor: end }
.label { font: italic 12px var(--font-heading) }
.tower { font: 600 12px var(--font-heading); text-anchor: middle }
.shaft { stroke: white; stroke-width: 10; opacity: 0.6 }
.you { fill: var(--thread); stroke: var(--thread); opacity: 0.55 }

.mark text { font-weight: 700 }
.met circle, .star { fill: #f5b81f; stroke: #7a5200 }
.sought text { fill: var(--sought) }
.mark .ring { fill: transparent; stroke: var(--sought); stroke-width: 2.5 }
.invited circle { fill: white; stroke: var(--thread); stroke-width: 2.5 }
.invited text { fill: var(--thread) }

/* It takes up no room, so the map doesn't move as it comes and goes. */
.beyond {
  position: absolute; left: 50%; translate: -50%; display: flex; align-items: center; gap: 0.2rem; margin: 2px 0; padding: 0 0.5rem;
  border: 1px solid; border-radius: 1rem; background: white; color: var(--thread); font-size: 0.75rem; font-weight: 700; white-space: nowrap; pointer-events: none;
}
.top .beyond { top: 100% }
.bottom .beyond { bottom: 100% }

.key { display: flex; flex-wrap: wrap; justify-content: space-between; gap: 0 0.5rem; font-size: 0.75rem }
.key:has(.blue) { gap: 0 0.25rem; font-size: 0.7rem }
.gold { color: #8a5d00 }
.red { color: var(--thread) }
.blue { color: var(--sought) }
