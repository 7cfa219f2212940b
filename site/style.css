@import "stet/look";

@palette { color: #8fa3bf; gray: cool; buttons: ink }

:root {
  --font-sans: -apple-system, "Segoe UI", Roboto, Helvetica, Arial, sans-serif;
  --radius: 10px;
  --page-width: 60rem;

  --night: #06070a;
  --panel: #0e1116;
  --raised: #1b2028;
  --dim: #9aa5b4;

  --working: #3ee6a0;
  --us: #ffb23e;
  --driver: #7fa8ff;
  --fee: #ff6b7d;
}

/* Tabbing to a button scrolls it clear of the score and the bottom bar. */
main button { scroll-margin-block: 5.5rem 4.5rem }

body { background: var(--night); font-variant-numeric: tabular-nums }

/* Two quick taps are two taps, and not a zoom. */
button { touch-action: manipulation; -webkit-tap-highlight-color: transparent }

/* Whatever belongs to a side of the clock takes its color from --side. */
.side-working { --side: var(--working) }
.side-us { --side: var(--us) }
.side-driver { --side: var(--driver) }

:root:has(:modal) { overflow: hidden }

/* A toast covers the bottom bar, where it hides no clock from the thumb. */
.toasts { --toasts-inset: auto 1rem 4px auto }
