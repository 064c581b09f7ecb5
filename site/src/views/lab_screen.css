.lab { display: grid; grid-template-columns: minmax(0, 3fr) minmax(0, 2fr); gap: 1.25rem }

.reading {
  display: grid;
  padding-left: 0.6rem;
  border-left: 5px solid var(--line);
  line-height: 1.3;
}

.reading small { color: var(--muted-foreground); font-size: 0.8rem }
.lab :global(td) { padding-block: 0.7rem }
.lab :global(:is(td, th)) { min-width: 0; padding-inline: 0.4rem; white-space: normal }

.moral { margin-top: 1rem; font: italic 1.1rem/1.4 var(--font-heading) }

@media (max-width: 62rem) { .lab { grid-template-columns: minmax(0, 1fr) } }

/* The chart's lines keep their colors in high contrast, so their keys have to. */
@media (forced-colors: active) {
  .reading { forced-color-adjust: none }
  .reading > * { forced-color-adjust: auto }
}
