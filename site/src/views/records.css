.clock-note { color: var(--muted-foreground); font-size: 0.82rem }

.clock-note.shifted {
  padding-inline: 0.4em;
  background: var(--highlight);
  color: var(--foreground);
  font-weight: 600;
}

small { display: block; color: var(--muted-foreground); font-size: 0.8rem }
.when b { display: block }
.when, .amount { font-variant-numeric: tabular-nums }
footer { display: grid; margin-top: 0.75rem }

.pick {
  min-width: 5.5rem;
  border: 1.5px solid var(--primary-text);
  background: var(--paper);
  color: var(--primary-text);
  font-weight: 700;
  font-variant-numeric: tabular-nums;
}

.pick:enabled:hover { background: var(--primary-text); color: var(--paper) }

.pick:disabled {
  border-color: transparent;
  background: none;
  color: var(--foreground);
  box-shadow: none;
  opacity: 1;
}

.pick.answer { border-color: var(--known); background: var(--known); color: var(--paper) }
.pick.mistake { border-color: var(--leak); background: var(--leak); color: var(--paper) }

kbd {
  min-width: 0;
  margin-right: 0.15rem;
  padding: 0 0.45rem 0 0;
  border: 0;
  border-right: 1px solid var(--rule);
  border-radius: 0;
  background: none;
  box-shadow: none;
  color: inherit;
  font-size: 0.7rem;
  font-weight: 400;
  opacity: 0.75;
}

@media (pointer: coarse) { kbd { display: none } }

.records :global(tr:has(.answer)) { --row-background: var(--success-soft) }
.records :global(tr:has(.mistake)) { --row-background: var(--destructive-soft) }

.records :global(td) { font-size: 0.95rem; line-height: 1.25 }

/* A narrow table wraps its text, so that the buttons never scroll out of sight. */
@media (max-width: 34rem) {
  .records :global(:is(td, th)) { padding-inline: 0.25rem; font-size: 0.83rem; white-space: normal }
  b, small, .when { white-space: nowrap }
  small { font-size: 0.72rem }
  kbd { display: none }
  .pick { min-width: 4.2rem; padding-inline: 0.35rem; gap: 0.1rem }
}

/* On the smallest phones, the dates have to wrap too to leave room for the values. */
@media (max-width: 22rem) {
  small, .when { white-space: normal }
  .pick { padding-inline: 0.2rem }
}
