.sign-off { display: grid; grid-template-columns: minmax(0, 1fr); gap: 0.75rem; }
h2 { margin: 0.75rem 0 0; font: 700 1.25rem var(--font-heading); }
p { margin: 0; }

.next { display: flex; flex-wrap: wrap; align-items: center; gap: 0.75rem 1.5rem; }
.next div { flex: 1 1 18rem; }
.next p + p { margin-top: 0.25rem; color: var(--muted-foreground); }

@media (max-width: 44rem) {
  .next button { flex: 1 0 100%; }
}
