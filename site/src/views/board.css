.tools { display: flex; flex-wrap: wrap; align-items: center; justify-content: space-between; gap: 0.5rem 1rem; margin-block: -0.25rem -0.5rem }
.tools p { flex: 1 1 20rem; margin: 0 }
.tools :is(label, button) { flex: none }

/* Five columns run from for to against. Those who sit the vote out share a sixth. */
.board {
  display: grid;
  grid-template: auto 1fr / repeat(6, minmax(0, 1fr));
  gap: 0.5rem;
}

.column {
  display: flex;
  flex-direction: column;
  grid-row: 1 / 3;
  border-top: 4px solid var(--tone);
  border-radius: 4px 4px var(--radius) var(--radius);
  background: color-mix(in oklab, var(--tone) 11%, var(--paper));
}

.column:is([data-stance="abstaining"], [data-stance="absent"]) { grid-row: auto }

header {
  display: flex;
  align-items: baseline;
  justify-content: space-between;
  gap: 0.5rem;
  padding: 0.45rem 0.65rem 0;
}

h3 { margin: 0; font: 600 0.875rem var(--font-sans) }
.total { font: 600 1.25rem var(--font-heading); font-variant-numeric: lining-nums }

.blocs {
  flex: 1;
  align-content: start;
  gap: 0.35rem;
  min-height: 3.5rem;
  padding: 0.4rem;
}

.blocs > :global(li) {
  gap: 0;
  padding: 0.2rem 0.2rem 0.2rem 0;
  border: 1px solid var(--line);
  border-radius: 6px;
  background: var(--panel);
  box-shadow: 0 1px 2px #0000000f;
}

.blocs > :global(li:has(.lit)) { border-color: var(--tone); box-shadow: 0 0 0 1px var(--tone) }

.bloc { display: flex; flex: 1; align-items: center; gap: 0.1rem; min-width: 0 }
.label { display: flex; flex: 1; flex-wrap: wrap; gap: 0 0.35rem; min-width: 0; padding-block: 0.1rem; line-height: 1.2 }

/* The seats drop below a long name before any word of it is broken. */
.name { flex: 1 1 min-content; min-width: 0; overflow-wrap: break-word }
.sway { flex-basis: 100%; color: var(--muted-foreground); font-size: 0.75rem }
.seats { font-weight: 650; font-variant-numeric: tabular-nums }

/* On a phone the verdict is a long way up the page, so it's repeated over the board. */
.ticker {
  position: sticky;
  bottom: 0.75rem;
  display: none;
  grid-column: 1 / -1;
  justify-self: center;
  margin: 0;
  padding: 0.35rem 1rem;
  border-radius: 2rem;
  background: var(--foreground);
  color: var(--background);
  font: 600 1rem var(--font-heading);
  pointer-events: none;
}

@media (max-width: 68rem) {
  .board { grid-template: none / repeat(6, minmax(0, 1fr)) }
  .column { grid-area: auto / span 2 }
  .column:nth-child(n + 4) { grid-column: span 3 }
}

@media (max-width: 42rem) {
  .column, .column:nth-child(n + 4) { grid-column: 1 / -1 }
  .blocs { min-height: 2.75rem }
  .ticker { display: block }
}
