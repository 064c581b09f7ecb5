.verdict {
  --tone: var(--leak);
  padding: 1rem 1.15rem;
  border: 1px solid var(--tone);
  border-radius: var(--radius);
  background: color-mix(in oklab, var(--tone) 6%, var(--paper));
}

.verdict.right { --tone: var(--known) }

header, footer { display: flex; align-items: center; justify-content: space-between; gap: 1rem }
header { margin-bottom: 0.4rem; color: var(--tone) }
h3 { color: inherit; font-size: 1.3rem }
p + p { margin-top: 0.3rem }
.advice { font-style: italic }

footer { margin-top: 0.6rem }
footer small { color: var(--muted-foreground) }
footer :global(button) { flex: none }

/* Scrolling to either end of the card shows its edge too. */
header, footer :global(button) { scroll-margin-block: 1.5rem }
