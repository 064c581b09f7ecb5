h2 { color: var(--leak); outline: none; scroll-margin-top: 12rem }
h2.passed { color: var(--known) }

.method p, .marked > p { margin-top: 0.3rem }
.moment { font-weight: 600; font-variant-numeric: tabular-nums }

/* A row with a red badge has a red edge. The badge is another file's, so it needs :global. */
.marked:has(:global(.danger)) { border-color: var(--leak) }

ul { display: flex; flex-wrap: wrap; gap: 0.25rem 1.5rem; margin: 0; padding: 0; list-style: none }
li { margin: 0; font-weight: 600 }

.row { margin-top: 0.6rem }
.timeline { margin-top: 0.75rem; padding-top: 0.6rem; border-top: 1px solid var(--rule) }

.timeline > :global(header) {
  display: flex;
  flex-wrap: wrap;
  align-items: baseline;
  justify-content: space-between;
  gap: 0.25rem 1rem;
}
