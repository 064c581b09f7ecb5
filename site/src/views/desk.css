.desk {
  display: grid;
  grid-template-columns: minmax(0, 4fr) minmax(0, 5fr);
  gap: 1rem 1.25rem;
  align-items: start;
}

/* The records stay beside whichever row is being read. */
aside { position: sticky; top: 0.5rem; max-height: calc(100dvh - 1rem); overflow-y: auto }

.work { display: grid; grid-template-columns: minmax(0, 1fr); gap: 1rem }

@media (max-width: 62rem) {
  .desk { grid-template-columns: minmax(0, 1fr) }
  aside { position: static; max-height: none }
}
