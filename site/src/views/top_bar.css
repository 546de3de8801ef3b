header {
  grid-column: 1 / -1;
  display: flex;
  align-items: center;
  gap: 0.35rem;
  padding: 0.5rem 1rem;
  border-bottom: 1px solid var(--border);
  background: var(--card);
}

h1 { display: flex; align-items: center; gap: 0.5rem; margin: 0 0.5rem 0 0; font-size: 1rem; white-space: nowrap; }
h1 :global(svg) { color: var(--primary); }

input { flex: 0 1 24rem; min-width: 0; margin-inline-end: auto; border-color: transparent; background: none; box-shadow: none; text-overflow: ellipsis; }
input:hover { border-color: var(--border); }

/* A phone has no room for these words, but a screen reader still gets them. */
@media (width < 44rem) {
  h1 { margin: 0; }
  span { position: absolute; clip-path: inset(50%); width: 1px; overflow: hidden; }
}
