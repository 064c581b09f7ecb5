.lab { display: grid; grid-template-columns: minmax(0, 3fr) minmax(0, 2fr); gap: 1.25rem }

.reading {
  display: grid;
  padding-left: 0.6rem;
  border-left: 5px solid var(--line);
  line-height: 1.3;
}

.reading small { color: var(--muted-foreground); font-size: 0.8rem }
.lab :global(td) { padding-block: 0.7rem }
.lab :global(:is(td, th)) { min-width: 0; padding-inline: 0.4rem; white-space: normal }

/* Pointing at a row picks out its line, for anyone who can't tell the colors apart. */
.lab:has(tr:hover .honest) :global(.line:not(.honest)),
.lab:has(tr:hover .period_end) :global(.line:not(.period_end)),
.lab:has(tr:hover .final_revision) :global(.line:not(.final_revision)),
.lab:has(tr:hover .after_close) :global(.line:not(.after_close)) { opacity: 0.15 }

.moral { margin-top: 1rem; font: italic 1.1rem/1.4 var(--font-heading) }

@media (max-width: 62rem) { .lab { grid-template-columns: minmax(0, 1fr) } }
