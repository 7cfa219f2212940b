.page { display: flex; flex-direction: column; min-height: 100dvh; background: var(--night) }

/* The room at its foot lets the last strip be scrolled clear of a toast. */
main { flex: 1; width: 100%; max-width: var(--page-width); margin-inline: auto; padding: 12px 10px 5rem }

footer {
  anchor-name: --bottom-bar;
  position: sticky;
  bottom: 0;
  z-index: 5;
  display: grid;
  grid-template-columns: minmax(0, 1fr) auto;
  align-items: center;
  gap: 12px;
  padding: 6px max(10px, 50% - var(--page-width) / 2 + 10px);
  border-top: 1px solid var(--raised);
  background: var(--night);
}

.check-in { flex: none; height: 2.9rem; padding-inline: 16px 20px; border-radius: 2rem; font-weight: 700 }

footer :global([role="tablist"]) { gap: 2px; margin: 0; padding: 0; border: 0; box-shadow: none }

footer :global([role="tab"]) {
  height: 2.75rem;
  margin: 0;
  padding-inline: clamp(10px, 4vw, 18px);
  border: 0;
  border-radius: 2rem;
  box-shadow: none;
  font-weight: 700;
}

footer :global([aria-selected="true"]) { background: var(--raised) }
