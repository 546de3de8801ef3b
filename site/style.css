@import "stet/look";

@palette { color: #e9b44c; gray: cool }

:root {
  --font-size: 14px;
  --spacing: 3.5px;
  --font-timecode: ui-monospace, "SF Mono", Menlo, Consolas, "Liberation Mono", monospace;
  --caption: #fff36b;
  --overrun: #ff8f80;
}

.screen {
  overflow: clip;
  aspect-ratio: 16 / 9;
  border-radius: var(--radius);
  outline: 1px solid var(--border);
  background: #05070a;
}

.timecode { font-family: var(--font-timecode); }

.suite { display: grid; align-content: start; gap: 0.75rem; padding: 1rem; }
.preview { display: grid; gap: 0.5rem; }

/* Each kind of block has its own color, in the list and on the timeline. */
.kind-solo { --kind: #e9b44c; }
.kind-cast { --kind: #6fb7f0; }
.kind-department { --kind: #6fd0a8; }
