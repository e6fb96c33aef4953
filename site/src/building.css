/* The fade is here and not on the stage, since all that's inside it is restyled for each frame. */
.building { transition: 0.8s; transition-property: --stone-top, --stone-lit, --stone-shaded, --roof, --window }

path { stroke-linejoin: round }

.floor, .tread { fill: var(--stone-top); stroke: var(--stone-line); stroke-width: 3 }
.inlay { fill: var(--stone-lit); opacity: 0.45 }
.shadow { fill: var(--stone-shaded); opacity: 0.3 }
.lit { fill: var(--stone-lit); stroke: var(--stone-lit); stroke-width: 1.5 }
.shaded { fill: var(--stone-shaded); stroke: var(--stone-shaded); stroke-width: 1.5 }
.lit_pier { fill: url(#lit-pier); stroke: url(#lit-pier); stroke-width: 1.5 }
.shaded_pier { fill: url(#shaded-pier); stroke: url(#shaded-pier); stroke-width: 1.5 }
.window { fill: var(--window) }
.door { fill: var(--window); stroke: var(--stone-top); stroke-width: 5 }
.lit_roof { fill: var(--roof) }
.shaded_roof { fill: color-mix(in oklab, var(--roof) 65%, #1c1838) }

#lit-pier stop { stop-color: var(--stone-lit) }
#shaded-pier stop { stop-color: var(--stone-shaded) }
