.review { display: grid; grid-template-columns: repeat(auto-fit, minmax(min(100%, 17rem), 1fr)); gap: 12px }

header { grid-column: 1 / -1; display: flex; align-items: center; justify-content: space-between; gap: 8px; padding-inline: 4px }
header button { flex: none; height: 2.75rem }
h2 { margin: 0; font-size: 1.3rem }
p { margin: 0; color: var(--dim) }

.causes { padding: 14px; border: 1px solid color-mix(in srgb, var(--side) 30%, transparent); border-radius: 16px; background: var(--panel) }
h3 { display: flex; justify-content: space-between; margin: 0 0 10px; color: var(--side); font-size: 1.05rem }

ul { display: grid; gap: 10px; margin: 0; padding: 0; list-style: none }
li { display: grid; grid-template-columns: 1fr auto; gap: 2px 8px; margin: 0; font-size: 0.9rem }
.share { grid-column: 1 / -1; min-width: 3px; height: 6px; border-radius: 3px; background: var(--side) }
