.left { font-weight: 600 }

.cards { display: grid; grid-template-columns: repeat(4, minmax(0, 1fr)); gap: 1rem }

.habit, .check { display: flex; flex-direction: column; gap: 0.6rem }
.habit.open, .check.open { border-color: var(--leak); box-shadow: 0 0 0 1px var(--leak) }
.habit > header, .check > header { display: grid; margin: 0 }
.habit p, .check p { font-size: 0.92rem }

dl {
  display: flex;
  gap: 2rem;
  margin: auto 0 0;
  padding-top: 0.6rem;
  border-top: 1px solid var(--rule);
}

dt { color: var(--muted-foreground); font-size: 0.78rem; font-weight: 400 }
dd { margin: 0; font: 700 1.3rem/1.3 var(--font-heading) }

@media (max-width: 62rem) { .cards { grid-template-columns: repeat(2, minmax(0, 1fr)) } }
@media (max-width: 34rem) { .cards { grid-template-columns: minmax(0, 1fr) } }
