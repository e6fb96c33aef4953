.figure { stroke: #33222e; stroke-width: 2.5; stroke-linejoin: round }
.resident .figure { animation: step-out 0.6s }
.portrait { flex: none; width: var(--portrait, 3.5rem); height: var(--portrait, 3.5rem); border-radius: 50%; background: linear-gradient(var(--sky-high), var(--sky-low)) }

.head { fill: var(--fur) }
.ears { fill: var(--ears, var(--fur)) }
.white { fill: white; stroke: none }
.eye { fill: #33222e; stroke: none }
.snout { fill: var(--snout, #33222e); stroke: none }

.cat { --fur: #f2b263 }
.hare { --fur: #f5e9dc }
.fox { --fur: #e87a35 }
.heron { --fur: #e9eef5; --snout: #f0a020; --ears: #47506e }
.bear { --fur: #a9774f }
.deer { --fur: #d6a571 }
.owl { --fur: #b08f6c; --snout: #f0a020 }
.moth { --fur: #f0e6c8; --ears: #cfe6a0 }
.axolotl { --fur: #ffc9d0; --ears: #f2698a }
.ram { --fur: #f2eee6; --ears: #c9a063 }
.mouse { --fur: #c2bcc4; --ears: #edbcc0 }
.frog { --fur: #8cc765 }

@keyframes step-out { from { opacity: 0 } }
