h2 { outline: none; scroll-margin-top: 12rem }

.desk {
  display: grid;
  grid-template-columns: minmax(0, 4fr) minmax(0, 5fr);
  gap: 1rem 1.25rem;
  align-items: start;
}

/* The records stay beside whichever row is being read. */
aside { position: sticky; top: 0.5rem; max-height: calc(100dvh - 1rem); overflow-y: auto }

.work { display: grid; grid-template-columns: minmax(0, 1fr); gap: 1rem }
.when { font-variant-numeric: tabular-nums }
.when b { display: block }
select { width: 7.5rem }

.methods { display: grid; gap: 0.45rem; margin: 0 }
.methods legend { float: left; margin: 0; padding: 0 }
.methods label { font-weight: 400 }

footer { display: flex; align-items: center; justify-content: space-between; gap: 1rem }
footer button { flex: none }

@media (max-width: 62rem) {
  .desk { grid-template-columns: minmax(0, 1fr) }
  aside { position: static; max-height: none }
}
