.lanes { --step: 1.2rem; position: relative; padding-block: 1.45rem 0.1rem; font-size: 0.78rem }
.lanes > :not(.lane), .lane > * { position: absolute }

.month {
  inset-block: 0;
  padding-left: 0.25rem;
  border-left: 1px solid color-mix(in oklab, var(--rule) 55%, transparent);
  color: var(--muted-foreground);
  font-size: 0.7rem;
}

.future {
  inset-block: 1.15rem 0;
  right: 0;
  container-type: inline-size;
  display: flex;
  align-items: start;
  justify-content: end;
  overflow: hidden;
  white-space: nowrap;
}

.future span {
  padding: 0.3rem 0.5rem;
  color: var(--muted-foreground);
  font: italic 0.85rem/1 var(--font-heading);
}

/* The label turns on its side where the future is narrow, and goes once it's dragged to a sliver. */
@container (width < 5.5rem) { .future span { padding: 0.2rem; writing-mode: vertical-rl } }
@container (width < 1.3rem) { .future span { display: none } }

.decided { inset-block: 1.15rem 0; border-left: 1px dashed var(--foreground) }

.lane {
  --ink: var(--muted-foreground);
  position: relative;
  height: calc(3 * var(--step) + 0.35rem);
  margin-top: 0.25rem;
}

.lane.asked { --ink: var(--foreground) }

.period {
  top: 0;
  height: var(--step);
  border-radius: 3px;
  background: var(--rule);
  font-size: 0.7rem;
  font-weight: 600;
  line-height: var(--step);
  padding-inline: 0.35rem;
}

.asked .period { background: var(--highlight) }
.wait { top: 0; height: var(--step); border-bottom: 2px dotted var(--ink) }

.step { height: var(--step); border-bottom: 2px solid var(--ink) }
.step.first { top: 0 }
.step.revised { top: var(--step) }
.step.final { top: calc(2 * var(--step)) }

.flag {
  z-index: 2;
  position: absolute;
  inset-block: 0 -2px;
  padding-inline: 0.3rem;
  border: solid var(--ink);
  border-width: 0 0 2px 2px;
  border-top-right-radius: 4px;
  background: var(--paper);
  color: var(--ink);
  font-weight: 700;
  font-variant-numeric: tabular-nums;
  line-height: var(--step);
  white-space: nowrap;
  transition: background-color 120ms, color 120ms;
}

.step:has(.unreleased) { --ink: color-mix(in oklab, var(--muted-foreground) 55%, var(--paper)) }
.flag.unreleased { background: none; color: var(--muted-foreground); font-weight: 400 }
.flag.picked { --ink: var(--leak); background: var(--leak); color: var(--paper); font-weight: 700 }
.flag.known { --ink: var(--known); background: var(--known); color: var(--paper) }

/* It stands before the flag, since the last value already reaches a small phone's edge. */
.cross { position: absolute; inset: 0.2rem calc(100% + 2px) auto auto; color: var(--leak) }

@media (max-width: 40rem) {
  .month:nth-child(even) span { display: none }
}

@media (forced-colors: active) {
  .period { outline: 1px solid; outline-offset: -1px }
  .flag.known { forced-color-adjust: none; --ink: CanvasText; background: CanvasText; color: Canvas }
  .cross { color: CanvasText }
}
