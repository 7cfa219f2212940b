.logbook { --background: var(--night); display: grid; grid-template-columns: minmax(0, 1fr); gap: 12px; padding-inline: 4px }
.logbook :global(input) { width: 100%; max-width: none; height: 2.75rem; font-size: 1rem }

header { display: flex; align-items: center; justify-content: space-between; gap: 8px }
header button { height: 2.75rem }
h2 { margin: 0; font-size: 1.3rem }

small, .fee { color: var(--dim) }
.wait { color: var(--side) }
.owed { color: var(--fee); font-weight: 700 }
time { white-space: nowrap }
