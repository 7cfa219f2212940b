form { display: grid; gap: 12px; margin-top: 6px }
p { margin: 0; font-size: 0.85rem }

/* A phone zooms in on a field whose text is any smaller. */
form :global(input) { width: 100%; min-width: 0; height: 2.75rem; font-size: 1rem }

.pair { display: grid; grid-auto-flow: column; grid-auto-columns: minmax(0, 1fr); gap: 8px }
.hint { margin-top: 4px; color: var(--dim) }

#first-side { margin-bottom: -6px }

.save { width: 100%; height: 3rem; font-size: 1rem; font-weight: 700 }
