.case {
  display: grid;
  grid-template-columns: minmax(0, 10fr) minmax(0, 11fr);
  grid-template-rows: auto auto 1fr;
  gap: 1rem 1.25rem;
  align-items: start;
}

.prompt { grid-column: 1 / -1; display: flex; flex-wrap: wrap; align-items: center; justify-content: space-between; gap: 0.75rem 2rem }
.prompt h2 { font-size: clamp(1.45rem, 2.6vw, 2.05rem); line-height: 1.25; outline: none; scroll-margin-top: 12rem }
.prompt mark { padding-inline: 0.2em; background: var(--highlight); color: inherit; white-space: nowrap }

.decision { display: grid; padding: 0.6rem 1.1rem; border-radius: var(--radius); background: var(--foreground); color: var(--desk) }
.decision .eyebrow { color: inherit; opacity: 0.8 }
.decision strong { font: 700 1.3rem/1.4 var(--font-figures) }

.outcome { grid-area: 2 / 2 / 4; display: grid; gap: 1rem; min-width: 0 }

.briefing { padding: 1rem 1.15rem; border: 1px dashed var(--input); border-radius: var(--radius) }
.briefing h3 { font-size: 1.3rem }
.briefing p { margin-top: 0.35rem }

/* In one column, the decision stays in sight while the records scroll under it. */
@media (max-width: 62rem) {
  .case { display: flex; flex-direction: column; align-items: stretch }
  .prompt, .outcome { display: contents }
  .prompt > *, .briefing.opening { order: -1 }
  .decision { position: sticky; top: 0.25rem; z-index: 5 }
}
