.pattern-card { display: flex; flex-wrap: wrap; align-items: center; gap: 0.75rem 1.5rem; }
.pattern-card > :global(.plan) { width: min(18rem, 100%); }
div { flex: 1 1 12rem; }
h3 { margin: 0; font-size: 1.05rem; }
p { margin: 0.35rem 0 0; }

/* The shaft numbers run on a slant, so each has room to be taller than its row. */
.pattern-card :global(.plan text) { font-size: 12px; }
