.clock-note { color: var(--muted-foreground); font-size: 0.82rem }
.clock-note.shifted { padding-inline: 0.4em; background: var(--highlight); color: var(--foreground); font-weight: 600 }

small { color: var(--muted-foreground) }
.when { font-variant-numeric: tabular-nums }
footer { display: grid; margin-top: 0.75rem }

.choice { min-width: 5.5rem; font-weight: 700; font-variant-numeric: tabular-nums }
.choice:enabled:hover { border-color: var(--foreground); background: var(--foreground); color: var(--paper) }
.choice:disabled { border-color: transparent; background: none; box-shadow: none; opacity: 1 }
.choice.answer { border-color: var(--known); background: var(--known); color: var(--paper) }
.choice.mistake { border-color: var(--leak); background: var(--leak); color: var(--paper) }

.records :global(tr:has(.answer)) { --row-background: var(--success-soft) }
.records :global(tr:has(.mistake)) { --row-background: var(--destructive-soft) }
