.doors { display: grid; grid-template-columns: repeat(auto-fill, minmax(min(100%, 23rem), 1fr)); gap: 12px }
.doors:focus { outline: none }

.note {
  display: flex;
  align-items: center;
  justify-content: space-between;
  gap: 12px;
  margin: -4px 4px 10px;
  color: var(--dim);
  font-size: 0.8rem;
  line-height: 1.3;
}

.note b { color: var(--foreground) }
.note button { flex: none }

.all-clear { display: grid; justify-items: center; gap: 12px; padding: 16vh 24px 0; text-align: center }
.all-clear :global(svg) { width: 4rem; height: 4rem; color: var(--working); filter: drop-shadow(0 0 14px); stroke-width: 1.25 }
.all-clear h2 { margin: 0; font-size: 1.4rem }
.all-clear p { margin: 0 0 8px; color: var(--dim) }
.all-clear button { height: 2.75rem }
