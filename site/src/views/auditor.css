.auditor { display: flex; align-items: center; gap: 0.5rem; color: var(--muted-foreground) }

.earned {
  padding: 0.6rem 1.15rem;
  border-radius: var(--radius);
  background: var(--highlight);
  color: var(--foreground);
  font-weight: 600;
}
