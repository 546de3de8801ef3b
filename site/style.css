@import "stet/look";

@palette { color: #e9b44c; gray: cool }

:root {
  --font-size: 14px;
  --spacing: 3.5px;
  --font-timecode: ui-monospace, "SF Mono", Menlo, Consolas, "Liberation Mono", monospace;
  --caption: #fff36b;
  --overrun: #ff8f80;
}

.screen {
  overflow: clip;
  scroll-margin-top: 12rem;
  aspect-ratio: 16 / 9;
  border-radius: var(--radius);
  outline: 1px solid var(--border);
  background: #05070a;
}

.timecode { font-family: var(--font-timecode); }

.app { display: grid; grid-template-columns: minmax(0, 1fr); }
.editor { display: grid; grid-template-columns: minmax(0, 1fr); grid-auto-rows: max-content; align-content: start; gap: 0.75rem; padding: 0.5rem 1rem 1rem; }
.suite { display: grid; grid-template-columns: minmax(0, 1fr); align-content: start; gap: 0.75rem; padding: 1rem; }

/* On a narrow screen, the editor goes between the preview and the reports. */
@media (width < 60rem) {
  .suite { display: contents; }
  .suite > * { margin: 0.5rem 1rem; }
  .editor { order: 1; }
  .reports { order: 2; }
}

/* On a wide screen, the editor and the preview sit side by side and scroll separately. */
@media (width >= 60rem) {
  .app { height: 100dvh; grid-template: auto minmax(0, 1fr) / clamp(22rem, 30vw, 30rem) minmax(0, 1fr); }
  .editor, .suite { position: relative; overflow-y: auto; }
  /* The picture shrinks to keep the timeline in view. */
  .screen { justify-self: center; width: min(100%, max(32rem, (100dvh - 23rem) * 16 / 9)); }
  .editor { border-right: 1px solid var(--border); }
}

.preview { display: grid; grid-template-columns: minmax(0, 1fr); gap: 0.5rem; }

/* The table's own spacing would push the cue sheet's last columns off a laptop's screen. */
.reports :is(th, td) { padding-inline: 0.5rem; }
.reports .wrap { min-width: 6rem; }

/* Each kind of block has its own color, in the list and on the timeline. */
.kind-solo { --kind: #e9b44c; }
.kind-cast { --kind: #6fb7f0; }
.kind-department { --kind: #6fd0a8; }
