.drill { display: grid; grid-template-columns: minmax(0, 1fr); gap: 0.75rem; }
p { margin: 0; }

.welcome { padding: 0.5rem 0.9rem; border-radius: 10px; background: color-mix(in srgb, #f0b24a 24%, var(--paper)); color: var(--foreground); }
