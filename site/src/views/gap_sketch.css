svg { width: 100%; max-width: 20rem }
rect { fill: var(--highlight) }
path { stroke: var(--muted-foreground); stroke-width: 1.5 }
path.decision { stroke: var(--foreground); stroke-width: 2 }
circle { fill: var(--paper); stroke: var(--foreground); stroke-width: 2 }
text { fill: var(--muted-foreground); font-size: 11px; text-anchor: middle }
text.decision { fill: var(--foreground); font-weight: 700 }
