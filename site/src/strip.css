.strip {
  position: relative;
  display: grid;
  grid-template-columns: minmax(0, 1fr) 3.25rem;
  gap: 6px;
  padding: 10px;
  border: 1px solid color-mix(in srgb, var(--side) 55%, transparent);
  border-radius: 16px;
  background: linear-gradient(100deg, color-mix(in srgb, var(--side) 15%, var(--panel)), var(--panel) 70%);
  box-shadow: 0 0 22px -6px color-mix(in srgb, var(--side) 65%, transparent);
  transition: border-color 0.2s, box-shadow 0.2s;
  user-select: none;
}

header {
  grid-column: 1 / -1;
  display: flex;
  align-items: center;
  gap: 10px;
}

.door {
  flex: none;
  min-width: 1.75rem;
  color: var(--side);
  font-size: 2.1rem;
  font-weight: 800;
  line-height: 1;
  text-align: center;
  text-shadow: 0 0 16px var(--side);
}

.name {
  flex: 1;
  display: grid;
  grid-template-columns: minmax(0, 1fr);
  align-content: center;
  gap: 0;
  min-height: 2.5rem;
  font-size: 1rem;
  line-height: 1.3;
  text-align: start;
}

.name strong { display: flex; align-items: center; min-width: 0 }
.name :global(svg) { flex: none; color: var(--dim) }
.name span, .name small { overflow: hidden; text-overflow: ellipsis; white-space: nowrap }
.name small { color: var(--dim); font-size: 0.75rem }

/* This sits on the strip's top edge, so it takes no room from the name. */
.strip :global(.sample-mark) { position: absolute; top: 0; inset-inline-start: 3rem; translate: 0 -50% }

.free { flex: none; display: grid; line-height: 1.15; text-align: end }
.free b { font-size: 1.3rem; font-weight: 700 }
.free small { color: var(--dim); font-size: 0.75rem }
.free.low b, .free.over > * { color: var(--fee) }
.free.paused b { color: var(--dim) }

.fuse { grid-column: 1 / -1; height: 4px; margin-bottom: 2px; border-radius: 2px; background: #ffffff1c }
.fuse span { display: block; min-width: 3px; height: 100%; border-radius: inherit; background: currentColor }
.fuse.low { color: var(--fee) }
.fuse.burnt { background: repeating-linear-gradient(120deg, var(--fee) 0 7px, transparent 7px 13px) }

@media (prefers-reduced-motion: no-preference) {
  .free.low:not(.paused) b { animation: throb 1s infinite alternate }
}

@keyframes throb { to { opacity: 0.6 } }

.faces { display: grid; grid-template-columns: repeat(3, minmax(0, 1fr)); gap: 4px }

.face, .tool, .reason {
  display: grid;
  place-content: center;
  justify-items: center;
  padding: 0;
  border-radius: 10px;
}

.face {
  height: 3.75rem;
  background: color-mix(in srgb, var(--side) 9%, #0b0d11);
  box-shadow: inset 0 0 0 1px color-mix(in srgb, var(--side) 22%, transparent);
  color: var(--side);
  line-height: 1.2;
  transition: background 0.15s, box-shadow 0.15s, scale 0.1s;
}

.face span { font-size: clamp(0.6rem, 2.9vw, 0.7rem); font-weight: 700; letter-spacing: 0.05em; text-transform: uppercase }
.face b { font-size: clamp(1rem, 5.2vw, 1.3rem); font-weight: 500 }
.face:active { scale: 0.96 }

.face[aria-pressed="true"] {
  background: var(--side);
  box-shadow: 0 0 20px -3px var(--side);
  color: var(--night);
}

.face[aria-pressed="true"] b { font-weight: 800 }

.tool { gap: 2px; background: var(--raised); font-size: 0.68rem; line-height: 1.1 }
.tool :global(svg) { width: 1.1rem; height: 1.1rem }
.tool:disabled { opacity: 0.35 }

.reasons { display: grid; grid-template-columns: repeat(4, minmax(0, 1fr)); gap: 4px }

.reason {
  height: 2.75rem;
  box-shadow: inset 0 0 0 1px #ffffff17;
  color: var(--dim);
  font-size: clamp(0.62rem, 3.1vw, 0.78rem);
  line-height: 1.1;
  text-align: center;
}

.reason[aria-pressed="true"] {
  background: color-mix(in srgb, var(--side) 16%, transparent);
  box-shadow: inset 0 0 0 1px var(--side);
  color: var(--side);
}
