@import "stet/look";

@palette { color: #1f5673; gray: warm; buttons: ink }

:root {
  --radius: 6px;
  --font-size: 15px;
  --font-heading: "Iowan Old Style", "Palatino Linotype", Palatino, Georgia, "Liberation Serif", serif;
  --font-figures: ui-monospace, "SF Mono", Menlo, Consolas, "Liberation Mono", monospace;
  --desk: light-dark(#f4efe4, #151412);
  --paper: light-dark(#fffdf8, #201e1b);
  --rule: light-dark(#ddd4c1, #3b3730);
  --hatching: color-mix(in oklab, var(--foreground) 9%, transparent);
  --highlight: light-dark(#ffe28a, #5d4a10);
  --known: light-dark(#1c6b4a, #6fd0a1);
  --leak: light-dark(#b3301d, #ff9480);
}

html, body { background: var(--desk) }
h1, h2, h3 { margin: 0; font-family: var(--font-heading); letter-spacing: -0.01em }
p { margin: 0 }

.page { max-width: 78rem; margin-inline: auto; padding: 0 1.5rem 3rem }

.masthead {
  display: flex;
  flex-wrap: wrap;
  align-items: center;
  gap: 0.25rem 2rem;
  margin-bottom: 1.25rem;
  padding-block: 0.7rem;
  border-bottom: 3px double var(--foreground);
}

.masthead h1 { display: flex; align-items: center; gap: 0.5rem; font-size: 1.4rem }

.masthead [role="tablist"] { margin: 0 0 0 auto; border: 0; box-shadow: none }
[role="tabpanel"] { margin: 0; padding: 0; outline: none }
main > .alert { margin-bottom: 1.25rem }

/* The screens that are read from top to bottom. */
.screen { display: grid; grid-template-columns: minmax(0, 1fr); gap: 1.25rem }

.screen > header {
  display: flex;
  flex-wrap: wrap;
  align-items: end;
  justify-content: space-between;
  gap: 1rem 2rem;
}

.screen > header hgroup { flex: 1 1 24rem; max-width: 50rem }
.screen > header h2 { font-size: clamp(1.45rem, 2.6vw, 2.05rem); line-height: 1.25 }
.screen > header h2 + p { margin-top: 0.35rem; color: var(--foreground) }

.eyebrow {
  color: var(--muted-foreground);
  font-size: 0.72rem;
  font-weight: 600;
  letter-spacing: 0.09em;
  text-transform: uppercase;
}

.panel {
  min-width: 0;
  padding: 1rem 1.15rem;
  border: 1px solid var(--rule);
  border-radius: var(--radius);
  background: var(--paper);
}

.panel > header {
  display: flex;
  flex-wrap: wrap;
  align-items: baseline;
  justify-content: space-between;
  gap: 0.25rem 1rem;
  margin-bottom: 0.6rem;
}

.panel h3 { font-size: 1.15rem }

/* The tables sit straight on a panel's paper. */
.panel table { --row-background: var(--paper) }
.panel th { background: var(--paper) }

/* Both drawings hatch whatever lies after the moment that's shown. */
.future {
  z-index: 1;
  border-left: 2px solid var(--foreground);
  background: repeating-linear-gradient(-45deg, transparent 0 5px, var(--hatching) 5px 7px);
  animation: draw-curtain 500ms ease-out;
}

@keyframes draw-curtain { from { left: 100% } }

/* Both mark a wrong pick with a cross, as the records do. */
.cross { display: inline; width: 1.1em; height: 1.1em; stroke-width: 3.5; vertical-align: -0.2em }

/* Each backtest has one color, in the chart and in its table. */
.honest { --line: var(--foreground) }
.period_end { --line: light-dark(#2a78b0, #6db8ec) }
.final_revision { --line: light-dark(#c58600, #f0c04a) }
.after_close { --line: var(--leak) }

.stamp {
  padding: 0.1rem 0.55rem;
  border: 3px double;
  border-radius: 4px;
  font: 700 0.85rem/1.5 var(--font-figures);
  letter-spacing: 0.1em;
  text-transform: uppercase;
  white-space: nowrap;
  rotate: -4deg;
  animation: stamp 220ms ease-in;
}

/* Its right edge stays put. If that left the screen, a phone would widen the page to fit it. */
@keyframes stamp { from { opacity: 0; scale: 1.8; translate: -40% } }

@media (max-width: 40rem) {
  .page { padding-inline: 0.75rem }
  .panel { padding-inline: 0.75rem }
  .masthead [role="tablist"] { margin: 0 }
}

@media (prefers-reduced-motion: reduce) {
  *, ::before, ::after { animation: none !important; transition: none !important }
}
