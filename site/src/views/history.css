.review {
  width: 46rem;
  max-width: calc(100vw - 1rem);
  padding: clamp(0.25rem, 7vw - 1.25rem, 1.5rem);
  background: var(--desk);
}
