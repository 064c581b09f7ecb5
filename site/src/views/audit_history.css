.audits > :global(.auditor) { margin-bottom: 0.6rem }
.closed { color: var(--muted-foreground) }
