.prompt {
  grid-column: 1 / -1;
  display: flex;
  flex-wrap: wrap;
  align-items: center;
  justify-content: space-between;
  gap: 0.75rem 2rem;
}

.prompt h2 {
  font-size: clamp(1.45rem, 2.6vw, 2.05rem);
  line-height: 1.25;
  outline: none;
  scroll-margin-top: 12rem;
}

.prompt mark {
  padding-inline: 0.2em;
  background: var(--highlight);
  color: inherit;
  white-space: nowrap;
}

.decision {
  display: grid;
  padding: 0.6rem 1.1rem;
  border-radius: var(--radius);
  background: var(--foreground);
  color: var(--desk);
}

.decision .eyebrow { color: inherit; opacity: 0.8 }
.decision strong { font: 700 1.3rem/1.4 var(--font-figures) }

@media (max-width: 40rem) {
  .decision { padding-inline: 0.75rem }
  .decision .eyebrow { letter-spacing: 0.03em }
}
