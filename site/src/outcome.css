.outcome { display: grid; align-content: center; gap: 1.1rem; height: 100%; }
h2 { margin: 0; font: 700 1.75rem var(--font-heading); }
ul { display: grid; gap: 0.8rem; margin: 0; padding: 0; list-style: none; }
li { display: flex; align-items: center; gap: 0.7rem; margin: 0; color: var(--soft); font-size: 1.05rem; }
li :global(svg) { width: 2.2rem; height: 2.2rem; stroke-width: 1.2; }
.earned { color: inherit; }
.earned :global(svg) { color: var(--gold); fill: var(--gold); }

@media (prefers-reduced-motion: no-preference) {
  .earned :global(svg) { animation: pop 350ms 150ms backwards cubic-bezier(0.3, 1.8, 0.6, 1); }
  .earned:nth-child(2) :global(svg) { animation-delay: 330ms; }
  .earned:nth-child(3) :global(svg) { animation-delay: 510ms; }
}

@keyframes pop { from { scale: 0; rotate: -60deg; } }
