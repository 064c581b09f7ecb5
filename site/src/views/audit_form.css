h2 { outline: none; scroll-margin-top: 12rem }

.when { font-variant-numeric: tabular-nums }
.when b { display: block }
select { width: 7.5rem }

.methods { display: grid; gap: 0.45rem; margin: 0 }
.methods legend { float: left; margin: 0; padding: 0 }
.methods label { font-weight: 400 }

footer { display: flex; align-items: center; justify-content: space-between; gap: 1rem }
footer button { flex: none }
#stakes { color: var(--muted-foreground); font-size: 0.9rem }

/* Beside the records, a small laptop has just enough room for the five columns. */
@media (62rem < width < 72rem) {
  .colleague :global(:is(td, th)) { padding-inline: 0.3rem }
}
