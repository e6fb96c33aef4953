.drawing { position: absolute; inset: 0; width: 100%; height: 100% }
.thread { fill: none; stroke: var(--thread); stroke-width: 5; stroke-linecap: round; stroke-linejoin: round }
