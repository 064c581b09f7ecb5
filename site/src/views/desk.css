.desk {
  display: grid;
  grid-template-columns: minmax(0, 4fr) minmax(0, 5fr);
  gap: 1rem 1.25rem;
  align-items: start;
}

/* The records stay beside whichever row is being read. */
aside { position: sticky; top: 0.5rem; max-height: calc(100dvh - 1rem); overflow-y: auto }

.work { display: grid; grid-template-columns: minmax(0, 1fr); gap: 1rem }

.at-hand {
  max-height: calc(100dvh - 1rem);
  padding: 0 0.25rem 0.25rem;
  background: var(--desk);
}

.at-hand > header {
  position: sticky;
  top: 0;
  z-index: 5;
  display: flex;
  flex-wrap: nowrap;
  align-items: center;
  justify-content: space-between;
  gap: 0.5rem;
  margin: 0;
  padding: 0.5rem;
  background: var(--desk);
}

.at-hand small { display: block }

@media (width > 62rem) { .reach { display: none } }

@media (max-width: 62rem) {
  .desk { grid-template-columns: minmax(0, 1fr) }
  aside { position: static; max-height: none }
}
