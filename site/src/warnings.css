p { grid-column: 1 / -1; margin: 4px 4px 0; color: var(--fee); font-size: 0.85rem; font-weight: 700; line-height: 1.3 }
