.timeline { display: grid; gap: 4px; font-size: 0.75rem; user-select: none; }
.scrub, .ruler, .lane { position: relative; }

.ruler { height: 1.4rem; overflow: hidden; color: var(--muted-foreground); }
.ruler > div { position: absolute; inset-block: 0; container-type: inline-size; font-variant-numeric: tabular-nums; }
.ruler span { position: absolute; bottom: 0; padding: 0 0 2px 0.3rem; border-left: 1px solid var(--border); }
@container (width < 0.4rem) { .ruler span { display: none; } }

.lane { border-radius: 4px; background: var(--card); }
.cues { height: 2.9rem; }
.captions { height: 1.6rem; }
.lane p { margin: 0; color: var(--muted-foreground); line-height: 1.6rem; text-align: center; }

.lane > div {
  position: absolute;
  inset-block: 0;
  display: grid;
  align-content: center;
  overflow: hidden;
  border-radius: 4px;
  white-space: nowrap;
  /* Padding would make a very short bar wider than its time. */
  text-indent: 0.4rem;
}

.cue {
  background-color: color-mix(in srgb, var(--kind) 20%, var(--background));
  box-shadow: inset 0 2px var(--kind), inset -2px 0 var(--background);
}

.cue.on-air { background-color: color-mix(in srgb, var(--kind) 40%, var(--background)); }
.cue.rolling { background-image: repeating-linear-gradient(0deg, #fff1 0 1px, transparent 1px 6px); }
.lane b, .lane span { overflow: hidden; text-overflow: ellipsis; }
.cue b { font-size: 0.68rem; font-weight: 600; }
.cue span { opacity: 0.8; }

.allowed { background: var(--muted); }

.overrun {
  min-width: 2px;
  outline: 1px solid var(--overrun);
  background: repeating-linear-gradient(135deg, #ff8f8038 0 6px, transparent 6px 12px);
  font-weight: 600;
}

.caption { background: color-mix(in srgb, var(--caption) 18%, var(--background)); color: var(--caption); }

input { position: absolute; inset: 0; width: 100%; height: 100%; margin: 0; padding: 0; opacity: 0; appearance: none; cursor: ew-resize; }
input::-webkit-slider-thumb { width: 1px; appearance: none; }
input::-moz-range-thumb { width: 1px; border: 0; }

.playhead { position: absolute; z-index: 1; inset-block: 0 -1.9rem; width: 2px; background: #fff; pointer-events: none; }
.playhead::before { content: ""; position: absolute; left: -5px; border: 6px solid transparent; border-top: 8px solid #fff; }
input:focus-visible + .playhead { outline: 2px solid var(--primary); outline-offset: 2px; }
