ol { margin: 0; padding: 0; outline: 0; list-style: none; }
.row button { flex: 1; }
.clock-setting { display: grid; grid-template-columns: repeat(2, minmax(0, 1fr)); align-items: start; gap: 0.5rem; }

.caption-row {
  display: grid;
  grid-template-columns: minmax(0, 1fr) auto minmax(0, 1fr) auto;
  align-items: center;
  gap: 0.4rem;
  margin-bottom: 0.35rem;
  padding: 0.5rem;
  border: 1px solid var(--border);
  border-radius: var(--radius);
  background: var(--card);
  color: var(--muted-foreground);
}

.words, .narrow, .remark { grid-column: 1 / -1; }
.words { display: grid; grid-template-columns: minmax(0, 1fr) auto; align-items: start; gap: 0.4rem; }
textarea { min-height: 0; color: var(--caption); resize: none; }
