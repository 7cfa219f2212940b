.slip { margin: 0; font-size: 0.9rem; line-height: 1.3 }
p, dl, dd, ol { margin: 0; padding: 0 }

.subtitle { color: var(--dim); overflow-wrap: anywhere }
.verdict { margin-top: 10px; font-size: 1.75rem; font-weight: 800; letter-spacing: -0.02em }

.ribbon { position: relative; display: flex; height: 22px; margin-block: 26px 22px; background: var(--raised) }
.ribbon span { background: var(--side) }

.pin {
  position: absolute;
  bottom: 0;
  padding-bottom: 26px;
  background: linear-gradient(currentColor 0 0) bottom / 2px 26px no-repeat;
  font-size: 0.7rem;
  font-style: normal;
  font-weight: 700;
  translate: -50%;
}

.pin.below { top: 0; bottom: auto; padding-block: 26px 0; background-position: top; color: var(--fee) }

.at-door { margin-bottom: 6px; font-weight: 700 }
.totals { display: flex; justify-content: space-between; gap: 8px }
.totals div { display: flex; flex-direction: column-reverse; justify-content: start }
.totals dt { color: var(--side); font-size: 0.75rem }
.totals dd { color: var(--side); font-size: clamp(0.9rem, 4.5vw, 1.15rem); font-weight: 800; white-space: nowrap }

.lines { margin-block: 14px; padding-top: 12px; border-top: 1px dashed #0004; list-style: none }
.lines li { display: grid; grid-template-columns: 4.3rem 1fr auto; margin: 0 }
.lines li > * { padding-block: 4px }
time { color: var(--dim); font-size: 0.8rem; line-height: 1.17rem }
.lines div { padding-inline: 10px 6px; border-inline-start: 4px solid var(--side, #0002) }
.lines strong { color: var(--side) }
.lines small { display: block; color: inherit; font-size: 0.8rem }
.milestone { color: var(--dim) }
.owed { color: var(--fee) }

.working-out { display: block; padding: 8px 12px; border-radius: 10px; background: var(--raised) }
.working-out div { display: flex; justify-content: space-between; gap: 8px; padding-block: 3px }
.working-out :is(dt, dd) { color: inherit; font: inherit }
.working-out dd { white-space: nowrap }

/* These rows are the results of the rows above them. */
.working-out div:is(:nth-child(4), :nth-child(n + 6)) { border-top: 1px solid #0003; font-weight: 700 }

.corrections { margin-top: 14px }
.corrections h3 { margin: 0; font-size: 1rem }
.corrections li { display: grid; grid-template-columns: 4.3rem minmax(0, 1fr); margin: 6px 0 0; overflow-wrap: anywhere }

.buttons { display: flex; flex-wrap: wrap; gap: 8px; margin-top: 14px }
.buttons button { flex: auto; height: 2.75rem }
.corrector { display: flex; flex-wrap: wrap; gap: 8px; width: 100% }
.buttons .put-back { width: 100% }

@media print {
  .buttons { display: none }
  .ribbon { print-color-adjust: exact }
}
