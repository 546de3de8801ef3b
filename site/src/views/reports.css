.reports { display: grid; grid-template-columns: minmax(0, 1fr); }
.total { margin: 0.6rem 0; color: var(--muted-foreground); }
.search { margin-block: 0.6rem; }
.link { color: inherit; text-align: start; text-decoration: none; white-space: normal; }
.link:hover { text-decoration: underline; }
.link[aria-current="true"] { color: var(--primary-text); font-weight: 600; }
