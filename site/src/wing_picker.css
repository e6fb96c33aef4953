.picker { flex: 1; min-width: 0 }
.choice { display: grid; padding: 0.2rem 0 }
small { color: var(--muted-foreground) }
