.transport {
  display: flex;
  flex-flow: row nowrap;
  align-items: center;
  gap: 0.25rem;
  margin: 0;
  padding: 0;
  border: 0;
}

.play { border-radius: 50%; background: var(--foreground); color: var(--background); }
.clock { margin-inline: 0.75rem; font: 1.25rem var(--font-timecode); }
.on-air { white-space: nowrap; }
.guides { margin-inline-start: auto; }

@media (width < 30rem) {
  .clock { margin-inline: 0.25rem; font-size: 1rem; }
  .on-air { display: none; }
}
