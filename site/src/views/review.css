.review {
  width: 46rem;
  max-width: calc(100vw - 1rem);
  padding: clamp(0.25rem, 7vw - 1.25rem, 1.5rem);
  background: var(--desk);
}

.review.two-columns { width: 76rem; padding: clamp(0.5rem, 2vw, 1.5rem) }
