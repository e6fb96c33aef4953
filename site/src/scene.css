.drawing { position: absolute; inset: 0; width: 100%; height: 100%; touch-action: none; user-select: none; cursor: grab }
.drawing.pointing { cursor: pointer }

.thread, .planned { fill: none; stroke-linecap: round; stroke-linejoin: round }
.thread { stroke: var(--thread); stroke-width: 5 }
.planned { stroke: #33222e; stroke-width: 12; stroke-dasharray: 0 32; opacity: 0.55 }
.chosen { fill: #ffd257; opacity: 0.75 }

/* In a tall stage the drawing is fitted above the controls, and only its piers hang behind them. */
@media (width < 75rem) and (height >= 32rem) {
  .drawing { top: 2rem; height: calc(100% - 10rem); overflow: visible }
}
