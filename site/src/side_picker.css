.sides { display: grid; grid-auto-flow: column; grid-auto-columns: minmax(0, 1fr); gap: 8px }
.sides button { height: 2.75rem; color: var(--side); font-weight: 700 }
.sides [aria-pressed="true"] { background: var(--side); color: var(--night) }
