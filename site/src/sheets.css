.frame { max-width: 30rem; max-height: 96dvh; margin-inline: auto; padding: 0 18px 20px; background: var(--panel) }

.frame.light {
  --working: #0a7d4f;
  --us: #b45f00;
  --driver: #2d5bd0;
  --fee: #c21f3a;
  --dim: #5c6370;
  --raised: #ebe7dc;
  background: #faf8f2;
}

/* On a phone a timeline fills the screen, so a driver doesn't see the other carriers' doors. */
@media (width <= 30rem) {
  .frame.light { height: 100dvh; max-height: none; border-radius: 0 }
}

header {
  position: sticky;
  top: 0;
  z-index: 1;
  display: flex;
  align-items: center;
  justify-content: space-between;
  margin: 0;
  padding-block: 10px 0;
  background: inherit;
}

h2 { margin: 0; font-size: 1.3rem; overflow-wrap: anywhere }
header button { flex: none; width: 2.75rem; height: 2.75rem; margin-inline-end: -10px }
