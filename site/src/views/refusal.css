.refusal {
  display: grid;
  place-content: center;
  justify-items: center;
  gap: 0.9rem;
  min-height: 100%;
  padding: 1rem;
  text-align: center;
  background: repeating-linear-gradient(135deg, #ffffff05 0 14px, transparent 14px 28px);
}

h2 { margin: 0; font-size: clamp(1.25rem, 3vw, 2.25rem); }
p { max-width: 32rem; margin: 0; color: var(--muted-foreground); overflow-wrap: anywhere; }
.shortfall { color: var(--overrun); }
.row { justify-content: center; }
