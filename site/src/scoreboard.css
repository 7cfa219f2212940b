header {
  position: sticky;
  top: 0;
  z-index: 5;
  padding: 8px max(14px, 50% - var(--page-width) / 2 + 14px) 10px;
  background: var(--night);
  box-shadow: 0 4px 8px var(--night);
}

.scores { display: grid; grid-template-columns: 1fr auto 1fr; align-items: center; gap: 6px }
p { margin: 0; color: var(--dim); font-size: 0.7rem; line-height: 1.25; text-align: center }

.score { display: flex; flex-wrap: wrap; align-items: baseline; justify-content: flex-end; gap: 0 8px; color: var(--side) }
.score.side-us { flex-direction: row-reverse }
.score span { font-size: 0.7rem; font-weight: 700; letter-spacing: 0.05em; text-transform: uppercase }

.score b {
  font-size: clamp(1.8rem, 9.5vw, 2.8rem);
  font-weight: 800;
  line-height: 1.1;
  text-shadow: 0 0 20px color-mix(in srgb, var(--side) 60%, transparent);
}

.tug { position: relative; display: flex; height: 5px; margin-top: 6px; background: var(--raised) }
.tug span { background: var(--side); box-shadow: 0 0 10px -1px var(--side) }

/* The two colors meet at this mark when the score is level. */
.tug::after { content: ""; position: absolute; inset: -4px calc(50% - 1px); background: white }
