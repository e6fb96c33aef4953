.shadow { fill: #1c1838; opacity: 0.2 }
.coat { fill: #d2372a; stroke: #6b1a1c; stroke-width: 3; stroke-linejoin: round }
.scarf { fill: #ffd257 }
.hair { fill: #33222e }
.face { fill: #f3c9a5 }
.leg { fill: none; stroke: #33222e; stroke-width: 9; stroke-linecap: round; stroke-linejoin: round; transform-origin: 0 -44px }

@media (prefers-reduced-motion: no-preference) {
  .walking .leg { animation: swing 0.17s ease-in-out infinite alternate }
  .walking .other { animation-direction: alternate-reverse }
  .walking .body { animation: bob 0.17s ease-in-out infinite }
}

@keyframes swing { from { rotate: -24deg } to { rotate: 24deg } }
@keyframes bob { 50% { translate: 0 -5px } }
