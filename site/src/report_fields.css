.report-fields { display: grid; gap: 1.25rem 2.5rem; align-items: start }
.report-fields > * { min-width: 0 }

@media (min-width: 52rem) {
  .report-fields { grid-template: auto 1fr / minmax(0, 1fr) minmax(0, 1fr) }
  .where { grid-area: 1 / 2 / 3 }
}

fieldset { display: block; margin: 0; padding: 0; border: 0 }
legend { margin-block-end: 0.4rem; padding: 0 }
.report-fields :global(:is(legend, label:not(.square))) { font-weight: 600 }
.species { display: grid; grid-template-columns: repeat(auto-fill, minmax(6.9rem, 1fr)); gap: 0.4rem }
.species > label { padding-inline: 0.6rem 0.2rem; align-content: center }
.kilos { max-width: 11rem; height: 2.8rem; font-size: 1.3rem; font-weight: 600 }

.square {
  position: relative;
  display: grid;
  grid-template-columns: 1fr;
  place-items: center;
  align-content: center;
  gap: 0;
  min-height: 0;
  margin: 2px;
  border-radius: 0.35rem;
  color: var(--muted-foreground);
  font-size: 0.8rem;
  font-weight: 400;
  cursor: pointer;
}
.square input { position: absolute; inset: -2px; width: auto; height: auto; margin: 0; opacity: 0; cursor: inherit }
.square:hover { background: var(--sea-line) }
.square:has(:checked) { background: var(--primary); color: var(--primary-foreground); font-size: 1rem; font-weight: 700 }
.square:has(:focus-visible) { outline: 2px solid var(--ring); outline-offset: 1px }

.where :global(.sea) { position: relative }
.parts { position: absolute; inset: 0; display: grid; grid-template: repeat(4, 1fr) / repeat(4, 1fr); pointer-events: none }
.parts > div { border: 1px solid var(--part-line) }
