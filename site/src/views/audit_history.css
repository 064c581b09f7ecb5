.audits > :global(.auditor) { margin-bottom: 0.6rem }
.closed { color: var(--muted-foreground) }

.review {
  width: 76rem;
  max-width: calc(100vw - 1rem);
  padding: clamp(0.5rem, 2vw, 1.5rem);
  background: var(--desk);
}
