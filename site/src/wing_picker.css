.picker { flex: 1; min-width: 0 }
.wing-name { overflow: hidden; text-overflow: ellipsis }
.choice { display: grid; padding: 0.2rem 0 }
small { color: var(--muted-foreground) }
.earned { margin-inline-start: auto; white-space: nowrap; font-size: 0.85rem; color: #8a5d00 }
