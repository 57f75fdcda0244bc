.turner { display: flex; align-items: center; gap: 1rem; }

.pad { display: grid; grid-template: 2.25rem 5.75rem 2.25rem / 2.25rem 5.75rem 2.25rem; place-items: center; }
.pad button { width: 2.25rem; height: 2.25rem; min-height: 0; padding: 0; border-radius: 50%; }
.pad .back { grid-column: 2; }
.pad .clockwise { translate: -0.4rem 0.4rem; }
.pad .counterclockwise { translate: 0.4rem 0.4rem; }
canvas { width: 100%; height: 100%; }

h2 { margin: 0; font-size: 1.1rem; }
p { margin: 0.25rem 0 0.5rem; color: var(--soft); font-size: 0.8rem; line-height: 1.35; }
ol { display: flex; gap: 0.3rem; margin: 0; padding: 0; list-style: none; }
li { height: 2.7rem; margin: 0; }
li svg { display: block; width: 1.65rem; border-radius: 0.3rem; background: #f7efdc; fill: #22303f; }
.first svg { background: var(--gold); }
.first small { display: block; color: var(--gold); font-size: 0.75rem; font-weight: 700; line-height: 1.4; text-align: center; }

/* On a phone the buttons sit beside the die, in the two rows that their keys are in. */
@media (max-width: 47rem) and (orientation: portrait), (max-width: 35rem) {
  .turner { justify-content: space-between; gap: 0.5rem; }
  .pad { grid-template: repeat(2, 2.45rem) / minmax(0, 5rem) repeat(3, 2.45rem); }
  .pad canvas { grid-area: 1 / 1 / span 2; height: auto; }
  .pad .back { grid-area: 2 / 3; }
  .pad .clockwise, .pad .counterclockwise { translate: none; }
  h2 { font-size: 0.9rem; line-height: 1.2; }
  p { margin: 0 0 0.2rem; font-size: 0.75rem; line-height: 1.25; }
  ol { gap: 0.2rem; }
  li { height: 2.5rem; }
  li svg { width: 1.5rem; }
}
