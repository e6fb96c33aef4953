.chart { overflow-y: auto; font-size: 10px; fill: #33222e }
svg { display: block; width: 100%; height: auto }
.heading { position: sticky; top: 0; background: var(--paper) }
.layer rect { fill: #f3ecdd }
.layer.seen rect { fill: color-mix(in oklab, var(--sky-high) 42%, white) }
.scale { text-anchor: end }
.label { font: italic 12px var(--font-heading) }
.tower { font: 600 12px var(--font-heading); text-anchor: middle }
.shaft { stroke: white; stroke-width: 10; opacity: 0.6 }
.you { fill: var(--thread); stroke: var(--thread); opacity: 0.55 }

.mark text { font-weight: 700 }
.met circle, .star { fill: #f5b81f; stroke: #7a5200 }
.invited circle { fill: white; stroke: var(--thread); stroke-width: 2.5 }
.invited text { fill: var(--thread) }

.key { display: flex; flex-wrap: wrap; justify-content: space-between; gap: 0 0.5rem; font-size: 0.75rem }
.gold { color: #8a5d00 }
.red { color: var(--thread) }
