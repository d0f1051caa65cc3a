.conditions { display: grid; gap: 0.5rem }

.condition {
  display: grid;
  grid-template-columns: minmax(0, 1fr) auto;
  align-items: center;
  gap: 0.375rem 0.5rem;
  padding: 0.35rem 0.75rem 0.75rem;
  border: 1px solid var(--line);
  border-radius: var(--radius);
}

.condition > select, .amount { grid-column: 1 / -1 }
.amount { display: flex; flex-wrap: wrap; align-items: center; gap: 0.375rem 0.5rem }
.amount :global(input) { width: 4.5rem; text-align: center }
.amount select { flex: 1 1 12rem; width: auto; min-width: 0 }
