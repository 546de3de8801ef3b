h2 { margin: 0.75rem 0 -0.25rem; color: var(--muted-foreground); font-size: 0.75rem; letter-spacing: 0.08em; text-transform: uppercase; }
h2:first-child { margin-top: 0.25rem; }
