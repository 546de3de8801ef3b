@import "stet/look";

@palette { color: #e9b44c; gray: cool }

:root {
  --font-size: 14px;
  --spacing: 3.5px;
  --font-timecode: ui-monospace, "SF Mono", Menlo, Consolas, "Liberation Mono", monospace;
}

.screen {
  overflow: hidden;
  aspect-ratio: 16 / 9;
  border-radius: var(--radius);
  outline: 1px solid var(--border);
  background: #05070a;
}
