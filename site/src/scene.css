/* The drawing is fitted clear of the buttons, and spills behind them when it's panned or zoomed. */
.drawing {
  position: absolute; top: 2rem; left: 5rem; width: calc(100% - 5rem); height: calc(100% - 2.75rem); overflow: visible;
  touch-action: none; user-select: none; cursor: grab;
}
.drawing.pointing { cursor: pointer }

.thread, .planned { fill: none; stroke-linecap: round; stroke-linejoin: round }
.thread { stroke: var(--thread); stroke-width: 5 }
.planned { stroke: #33222e; stroke-width: 12; stroke-dasharray: 0 32; opacity: 0.55 }
.chosen { fill: #ffd257; opacity: 0.75 }

/* In a narrow stage the drawing is fitted above the controls, and only its piers hang behind them. */
@media (width < 33rem) or ((width < 75rem) and (height >= 32rem)) {
  .drawing { top: 2.75rem; left: 0; width: 100%; height: calc(100% - 10.75rem) }
}

/* In a low stage it's fitted between the instruments and the zoom buttons. */
@media (width >= 33rem) and (height < 32rem) {
  .drawing { top: 0; left: 14rem; width: calc(100% - 17rem); height: 100% }
}
