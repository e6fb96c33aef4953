.figure { stroke: #33222e; stroke-width: 2.5; stroke-linejoin: round }
.resident .figure { animation: step-out 0.6s }
.portrait { flex: none; width: var(--portrait, 3.5rem); height: var(--portrait, 3.5rem); border-radius: 50%; background: linear-gradient(var(--sky-high), var(--sky-low)) }

.robe { fill: var(--robe) }
.head { fill: var(--fur) }
.ears { fill: var(--ears, var(--fur)) }
.white { fill: white; stroke: none }
.eye { fill: #33222e; stroke: none }
.snout { fill: var(--snout, #33222e); stroke: none }

.cat { --fur: #f2b263; --robe: #4f93c9 }
.hare { --fur: #f5e9dc; --robe: #6fae7c }
.fox { --fur: #e87a35; --robe: #4c8a7a }
.heron { --fur: #e9eef5; --robe: #7f9cd1; --snout: #f0a020; --ears: #47506e }
.bear { --fur: #a9774f; --robe: #3f8a6b }
.deer { --fur: #d6a571; --robe: #8d68cf }
.owl { --fur: #b08f6c; --robe: #3b5bb5; --snout: #f0a020 }
.moth { --fur: #f0e6c8; --robe: #9a6f8f; --ears: #cfe6a0 }
.axolotl { --fur: #ffc9d0; --robe: #f2c14e; --ears: #f2698a }
.ram { --fur: #f2eee6; --robe: #a3503c; --ears: #c9a063 }
.mouse { --fur: #c2bcc4; --robe: #d9a441; --ears: #edbcc0 }
.frog { --fur: #8cc765; --robe: #f5cf47 }

@keyframes step-out { from { opacity: 0 } }
