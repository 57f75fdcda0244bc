.shelf { width: min(56rem, 100vw - 1.5rem); max-width: none; }
.score { margin: 0 0 0 auto; color: var(--soft); }

ol {
  display: grid;
  grid-template-columns: repeat(auto-fill, minmax(7.6rem, 1fr));
  gap: 0.5rem;
  margin: 1rem 0;
  padding: 0;
  list-style: none;
}

li { margin: 0; }
li button { display: grid; justify-items: center; gap: 0.25rem; width: 100%; padding: 0.35rem; border-radius: 0.5rem; font-size: 0.76rem; text-align: center; }
li button:hover { background: rgb(255 255 255 / 0.08); }
li button[aria-current="true"] { box-shadow: 0 0 0 2px var(--gold); }

.thumbnail { width: 100%; height: auto; border-radius: 0.2rem; background: #f7efdc; }
rect { fill: #fffdf6; stroke: #4a3d2c; stroke-width: 12; }
rect.clean { fill: #f0d3a8; stroke: #c9803d; }
text { fill: #2338a8; font: 700 125px var(--font-heading); text-anchor: middle; }

.stars { display: flex; color: #5d7671; }
.won { color: var(--gold); }
.won :global(svg) { fill: currentColor; }

footer { display: flex; flex-wrap: wrap; align-items: center; justify-content: space-between; gap: 0.5rem; }
footer p { margin: 0; color: var(--soft); }
