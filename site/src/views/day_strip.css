.eyebrow { margin-block: 0.5rem 0.3rem }

.day {
  position: relative;
  height: 2.7rem;
  border-radius: 3px;
  background: color-mix(in oklab, var(--rule) 30%, transparent);
  font-size: 0.78rem;
}

.day > * { position: absolute; inset-block: 0 }
.future { right: 0 }

.session {
  display: flex;
  align-items: end;
  justify-content: space-between;
  padding: 0.1rem 0.4rem;
  background: color-mix(in oklab, var(--primary-text) 14%, var(--paper));
  color: var(--primary-text);
  font-size: 0.7rem;
}

.release { --ink: var(--muted-foreground); z-index: 2; border-left: 2px solid var(--ink) }
.release.picked { --ink: var(--leak) }
.release.known { --ink: var(--known) }

.release span {
  position: absolute;
  top: 0;
  left: -2px;
  padding-inline: 0.3rem;
  border-radius: 0 4px 4px 0;
  background: var(--ink);
  color: var(--paper);
  font-weight: 700;
  white-space: nowrap;
}

/* An evening release has no room for its label on the right. */
.release.late span { right: 0; left: auto; border-radius: 4px 0 0 4px }

@media (max-width: 40rem) {
  .release span { width: min-content; line-height: 1.15; white-space: normal }
}

@media (forced-colors: active) {
  .session { outline: 1px solid; outline-offset: -1px }
  .release.known span { forced-color-adjust: none; background: CanvasText; color: Canvas }
}
