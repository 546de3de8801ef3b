.blocks { display: grid; gap: 0.35rem; }

.blocks :global(li) {
  align-items: start;
  gap: 0;
  padding: 0.3rem 0.4rem 0.3rem 0.2rem;
  border: 1px solid var(--border);
  border-radius: var(--radius);
  background: var(--card);
}

.blocks :global(li:has(.on-air)) { background: var(--muted); }

.block { display: grid; flex: 1; grid-template-columns: minmax(0, 1fr) auto; align-items: center; min-width: 0; }
.summary { display: grid; grid-template-columns: minmax(0, 1fr); gap: 0; padding: 0.1rem 0.6rem; border-left: 3px solid var(--kind); border-radius: 0; text-align: start; }
.summary > * { overflow: hidden; text-overflow: ellipsis; white-space: nowrap; }
.summary b { font-weight: 600; }
.summary small { color: var(--muted-foreground); }
.summary .terms { color: var(--kind); white-space: normal; }
.summary:hover b { color: var(--kind); }

.fields { display: grid; grid-column: 1 / -1; gap: 0.6rem; padding: 0.75rem 0.3rem 0.4rem 0; }
textarea { min-height: 6rem; max-height: 22rem; }
.kind-solo textarea { min-height: 0; }
.note { grid-column: 1 / -1; margin: 0.3rem 0; font-size: 0.85em; overflow-wrap: anywhere; }

.adders { display: flex; gap: 0.35rem; }
.adders button { flex: 1; gap: 0.25rem; padding-inline: 0.4rem; border-style: dashed; white-space: nowrap; }
.adders :global(svg) { color: var(--kind); }
