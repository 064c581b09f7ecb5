h3 { margin-bottom: 0.25rem; font-family: inherit }
ul + h3 { margin-top: 0.75rem }

ul {
  display: grid;
  grid-template-columns: repeat(4, 1fr);
  gap: 0.5rem;
  margin: 0;
  padding: 0;
  list-style: none;
}

li {
  display: grid;
  gap: 0.1rem;
  margin: 0;
  padding-top: 0.4rem;
  border-top: 2px solid var(--rule);
  font-size: 0.88rem;
}

li:has(.blind_spot, .slipped, .missed) { border-color: var(--leak) }
li:has(.cleared, .passed) { border-color: var(--known) }
.tracker > p { margin-top: 0.6rem; color: var(--muted-foreground); font-size: 0.85rem }

.run, .check-mark {
  display: flex;
  align-items: center;
  gap: 0.45rem;
  color: var(--muted-foreground);
  font-size: 0.82rem;
  white-space: nowrap;
}

.run.slipped, .run.blind_spot, .check-mark.missed { color: var(--leak); font-weight: 600 }
.run.cleared, .check-mark.passed { color: var(--known); font-weight: 600 }

.pips { display: flex; gap: 3px }
.pips span { width: 0.65rem; height: 0.65rem; border: 1.5px solid; border-radius: 50% }
.pips .filled { border-color: var(--known); background: var(--known) }

.milestone {
  display: flex;
  align-items: center;
  gap: 0.6rem;
  padding: 0.6rem 1.15rem;
  border-radius: var(--radius);
  background: var(--highlight);
}

@media (max-width: 40rem), (62rem < width < 76rem) {
  ul { grid-template-columns: 1fr 1fr }
}

@media (forced-colors: active) { .pips .filled { background: CanvasText } }
