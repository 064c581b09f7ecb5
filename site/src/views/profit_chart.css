.chart {
  position: relative;
  height: clamp(15rem, 52vh, 27rem);
  margin: 1rem 0 1.5rem 3.9rem;
  color: var(--muted-foreground);
  font-size: 0.75rem;
}

.chart > * { position: absolute }

.gridline { inset-inline: 0; border-top: 1px solid var(--rule) }
.gridline.zero { border-color: var(--muted-foreground) }

.gridline span {
  position: absolute;
  right: calc(100% + 0.5rem);
  translate: 0 -50%;
  white-space: nowrap;
}

.year { top: 100%; padding: 0.3rem 0 0 0.25rem; border-left: 1px solid var(--rule) }

svg { width: 100%; height: 100%; overflow: visible; animation: unroll 1.4s ease-out }

.line {
  fill: none;
  stroke: var(--line);
  stroke-width: 2;
  stroke-linejoin: round;
  vector-effect: non-scaling-stroke;
}

.line.honest { stroke-width: 3 }
.line.faded { opacity: 0.15 }

@keyframes unroll { from { clip-path: inset(-2% 100% -2% 0) } to { clip-path: inset(-2% 0) } }
