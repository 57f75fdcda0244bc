.help { width: min(50rem, 100vw - 1.5rem); max-width: none; }
.parts { display: flex; flex-wrap: wrap; align-items: start; gap: 0.5rem 2.5rem; }
.parts > div { flex: 1 1 20rem; }
p, ul { margin: 0 0 0.8rem; line-height: 1.5; }
b { color: var(--gold); }
