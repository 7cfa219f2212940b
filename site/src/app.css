.page { display: flex; flex-direction: column; min-height: 100dvh; background: var(--night) }

main { flex: 1; width: 100%; max-width: var(--page-width); margin-inline: auto; padding: 12px 10px 20px }

.doors { display: grid; grid-template-columns: repeat(auto-fill, minmax(min(100%, 23rem), 1fr)); gap: 12px }
