header { min-height: 1.7rem }
header button { height: auto; min-height: 0; padding-block: 0 }
small { color: var(--muted-foreground) }

.legend {
  display: flex;
  flex-wrap: wrap;
  gap: 0.25rem 1.25rem;
  margin: 0.9rem 0 0;
  padding: 0;
  color: var(--muted-foreground);
  font-size: 0.78rem;
  list-style: none;
}

.legend li { display: flex; align-items: center; gap: 0.4rem; margin: 0 }
.legend span { width: 1.4rem; height: 0.7rem }
.covered { border-radius: 2px; background: var(--highlight) }
.waiting { border-bottom: 2px dotted var(--foreground) }
.standing { border: solid var(--foreground); border-width: 0 0 2px 2px }

/* A slider overhangs its drawing by half a thumb, so the thumb hangs from the moment's line. */
input[type="range"] {
  --thumb: 20px;
  display: block;
  width: calc(100% + var(--thumb));
  max-width: none;
  height: var(--thumb);
  min-height: 0;
  margin: 0 calc(var(--thumb) / -2);
  padding: 0;
  background: linear-gradient(var(--rule) 0 0) center / calc(100% - var(--thumb)) 2px no-repeat;
  cursor: ew-resize;
  appearance: none;
}

input::-webkit-slider-runnable-track { height: auto; background: none }

input::-webkit-slider-thumb {
  width: var(--thumb);
  height: var(--thumb);
  margin: 0;
  border: 5px solid var(--foreground);
  border-radius: 50%;
  background: var(--paper);
  box-shadow: none;
  appearance: none;
}

input::-moz-range-track { background: none }

input::-moz-range-thumb {
  box-sizing: border-box;
  width: var(--thumb);
  height: var(--thumb);
  border: 5px solid var(--foreground);
  border-radius: 50%;
  background: var(--paper);
}

output { display: block; margin-top: 0.4rem; font-weight: 600; font-variant-numeric: tabular-nums }

@media (forced-colors: active) { .covered { border: 1px solid } }
