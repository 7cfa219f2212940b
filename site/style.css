@import "stet/look";

@palette { color: #8fa3bf; gray: cool; buttons: ink }

:root {
  --font-sans: -apple-system, "Segoe UI", Roboto, Helvetica, Arial, sans-serif;
  --radius: 10px;
  --page-width: 60rem;

  --night: #06070a;
  --panel: #0e1116;
  --raised: #1b2028;
  --dim: #9aa5b4;

  --working: #3ee6a0;
  --us: #ffb23e;
  --driver: #7fa8ff;
  --fee: #ff6b7d;
}

/* Tabbing to a button scrolls it clear of the score and the bottom bar. */
main button { scroll-margin-block: 5.5rem 4.5rem }

body { background: var(--night); font-variant-numeric: tabular-nums }

/* Two quick taps are two taps, and not a zoom. */
button { touch-action: manipulation; -webkit-tap-highlight-color: transparent }

/* Whatever belongs to a side of the clock takes its color from --side. */
.side-working { --side: var(--working) }
.side-us { --side: var(--us) }
.side-driver { --side: var(--driver) }

:root:has(:modal) { overflow: hidden }

/* Toasts sit above the bottom bar, however tall its warnings make it. A browser that can't follow
   the bar leaves room for its tallest. If there are too many to fit, they scroll. */
.toasts { --toasts-inset: auto 1rem 11rem auto; max-height: calc(100dvh - 12rem); overflow-y: auto }

@supports (position-anchor: --bottom-bar) {
  .toasts { position-anchor: --bottom-bar; --toasts-inset: auto 1rem calc(anchor(top) + 8px) auto }
}

/* A sheet has its own buttons down there, so a toast goes to the top, beside Close. */
:modal .toasts { --toasts-inset: 4px 3.5rem auto auto; max-width: min(24rem, 100vw - 4rem) }

/* Stet's own notices, such as for a failed save, go under the score, clear of the bar and toasts. */
#notices { top: 5.25rem; bottom: auto }
