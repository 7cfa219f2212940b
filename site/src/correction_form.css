form { display: grid; grid-template-columns: minmax(0, 1fr); gap: 12px }
p, dl, dd { margin: 0 }
.hint { color: var(--dim); font-size: 0.85rem; overflow-wrap: anywhere }

/* A phone zooms in on a field whose text is any smaller. */
input[type="datetime-local"], input:not([type]) { width: 100%; min-width: 0; height: 2.75rem; font-size: 1rem }

select { width: 100%; height: 2.75rem; font-size: 1rem }

.stretches { display: grid; gap: 2px; font-size: 0.85rem }
.stretches button { display: grid; grid-template-columns: 4.3rem minmax(0, 1fr) auto; align-items: center; gap: 6px; min-height: 2.75rem; padding-inline: 8px; border-inline-start: 4px solid var(--side); text-align: start }
.stretches [aria-pressed="true"] { background: var(--raised) }
.stretches time { color: var(--dim) }
.stretches span { color: var(--side) }

.until { display: flex; align-items: end; gap: 12px }
.until label { flex: 1; min-width: 0 }
.until .now { flex: none; padding-block: 0.8rem }

.cut-off { color: var(--fee); font-size: 0.85rem; font-weight: 700 }

/* The figures and a refusal take the same room, so Save stays where it is. */
.outcome { display: flex; align-items: center; justify-content: space-between; gap: 8px; min-height: 3.75rem; padding: 6px 12px; border-radius: 10px; background: var(--raised); overflow-wrap: anywhere }
.outcome dt { color: var(--dim); font-size: 0.75rem }
.outcome dd { font-size: 1.15rem; font-weight: 800 }
.outcome div:last-child { text-align: end }

.save { width: 100%; height: 3rem; font-size: 1rem; font-weight: 700 }
