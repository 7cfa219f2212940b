.page { display: flex; flex-direction: column; min-height: 100dvh; background: var(--night) }

main { flex: 1; width: 100%; max-width: var(--page-width); margin-inline: auto; padding: 12px 10px 20px }

footer {
  position: sticky;
  bottom: 0;
  z-index: 5;
  display: flex;
  align-items: center;
  justify-content: space-between;
  gap: 12px;
  padding: 6px max(10px, 50% - var(--page-width) / 2 + 10px);
  border-top: 1px solid var(--raised);
  background: var(--night);
}

.check-in { flex: none; height: 2.9rem; padding-inline: 16px 20px; border-radius: 2rem; font-weight: 700 }
