.turner { display: flex; align-items: center; gap: 1rem; }

.pad { display: grid; grid-template: 2.25rem 5.75rem 2.25rem / 2.25rem 5.75rem 2.25rem; place-items: center; }
.pad button { width: 2.25rem; height: 2.25rem; min-height: 0; padding: 0; border-radius: 50%; }
.pad .back { grid-column: 2; }
.pad .clockwise { translate: -0.4rem 0.4rem; }
.pad .counterclockwise { translate: 0.4rem 0.4rem; }
canvas { width: 100%; height: 100%; }

h2 { margin: 0; font-size: 1.1rem; }
p { margin: 0.25rem 0 0.5rem; color: var(--soft); font-size: 0.8rem; line-height: 1.35; }
ol { display: flex; gap: 0.3rem; margin: 0; padding: 0; list-style: none; }
li { height: 2.7rem; margin: 0; }
li svg { display: block; width: 1.65rem; border-radius: 0.3rem; background: #f7efdc; fill: #22303f; }
.first svg { background: var(--gold); }
.first small { display: block; color: var(--gold); font-size: 0.75rem; font-weight: 700; line-height: 1.4; text-align: center; }
