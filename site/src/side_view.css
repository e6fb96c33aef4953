.side-view { width: min(60rem, 100vw - 1rem); max-width: none }
.model { display: block; width: 100%; height: min(58dvh, 100vw); border-radius: var(--radius); background: linear-gradient(var(--sky-high), var(--sky-low)) }
.turner { display: flex; gap: 1.5rem; align-items: end }
.turner label { flex: 1 }
.turner input { width: 100% }
