.case {
  display: grid;
  grid-template-columns: minmax(0, 10fr) minmax(0, 11fr);
  grid-template-rows: auto auto 1fr;
  gap: 1rem 1.25rem;
  align-items: start;
}

.outcome { grid-area: 2 / 2 / 4; display: grid; gap: 1rem; min-width: 0 }

.briefing { padding: 1rem 1.15rem; border: 1px dashed var(--input); border-radius: var(--radius) }
.briefing h3 { font-size: 1.3rem }
.briefing p { margin-top: 0.35rem }

/* In one column, the decision stays in sight while the records scroll under it. */
@media (max-width: 62rem) {
  .case { display: flex; flex-direction: column; align-items: stretch }
  .case > :global(.prompt), .outcome { display: contents }
  .case :global(.prompt > *), .briefing.opening { order: -1 }
  .unanswered :global(.decision) { position: sticky; top: 0.25rem; z-index: 5 }
}
