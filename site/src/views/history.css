.review {
  width: 46rem;
  max-width: calc(100vw - 1rem);
  padding: clamp(0.75rem, 3vw, 1.5rem);
  background: var(--desk);
}
