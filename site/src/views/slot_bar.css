.slot-bar { display: flex; flex-wrap: wrap; gap: 0.75rem; align-items: stretch; }

.slot, .choices { border: 1px solid var(--border); border-radius: var(--radius); background: var(--card); }
.slot { padding: 0.35rem 0.6rem; }
.slot :global(label) { display: grid; grid-template-columns: auto 9.5rem; align-items: center; gap: 0.1rem 0.6rem; }
.slot :global(input), .slot :global(small) { grid-column: 2; white-space: nowrap; }

.choices { display: flex; gap: 2px; padding: 3px; }
.arrangements { flex: 1 1 22rem; }

.choices button {
  display: flex;
  flex: 1;
  flex-direction: column;
  align-items: center;
  justify-content: center;
  gap: 0.15rem;
  min-width: 3.5rem;
  padding: 0.4rem 0.3rem;
  border-radius: calc(var(--radius) - 3px);
  font-weight: 500;
  text-align: center;
  white-space: nowrap;
}

.choices button:hover { background: var(--muted); }
.choices button[aria-pressed="true"] { background: var(--muted); color: var(--primary-text); }
.choices button.in-use { box-shadow: inset 0 -2px var(--primary); }
.choices small { font-weight: 400; font-variant-numeric: tabular-nums; }

@media (width < 30rem) {
  .slot-bar { gap: 0.5rem; }
  .slot { flex: 1; }
  .slot :global(label) { grid-template-columns: auto minmax(0, 1fr); }
  .arrangements { min-width: 0; font-size: 0.85rem; }
  .choices small { font-size: 0.75rem; white-space: normal; }
}
