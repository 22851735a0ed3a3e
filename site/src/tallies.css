.tallies { display: flex; flex-wrap: wrap; gap: 1rem; }
section { flex: 2 1 14rem; }
section:first-child { flex: 3 1 18rem; }
h3 { margin: 0 0 0.4rem; font-size: 1rem; }

dl { display: grid; grid-auto-flow: column; grid-auto-columns: 1fr; grid-template-columns: none; margin: 0; }
dl div { display: flex; flex-direction: column-reverse; justify-content: flex-end; }
dt { margin: 0; color: var(--muted-foreground); }
dd { margin: 0; font: 700 2rem/1.15 var(--font-heading); font-variant-numeric: lining-nums; }
.good dd { color: var(--right); }
.bad dd { color: var(--wrong); }
