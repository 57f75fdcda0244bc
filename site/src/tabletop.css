/* The table keeps the canvas's shape, so that things can be placed on it by percentages. */
.table { position: relative; container-type: inline-size; user-select: none; }
canvas { display: block; width: 100%; height: auto; touch-action: none; }
canvas.aiming { cursor: crosshair; }

.tags { margin: 0; padding: 0; list-style: none; pointer-events: none; }

.tag {
  position: absolute;
  display: flex;
  align-items: center;
  gap: 0.25em;
  margin: 0;
  padding: 0 0.35em;
  border-radius: 0.35em;
  background: #4a3d2c;
  color: #fff;
  font-size: min(clamp(10px, 1.7cqw, 17px), 2.9cqw);  /* picture/tags.stet leaves room for 2.9. */
  font-weight: 700;
  font-variant-numeric: tabular-nums;
  line-height: 1.3;
  white-space: nowrap;
}

.tag b { font-weight: 400; opacity: 0.8; }
.tag :global(svg) { width: 1em; height: 1em; stroke-width: 3.5; }
.tag.exact { background: #1f7a48; }
.tag.clean { background: #9a5a1c; font-weight: 400; }
.tag.over { background: #c22f22; font-weight: 700; }

.stamp {
  position: absolute;
  top: 11%;
  right: 14%;
  margin: 0;
  padding: 0 0.35em;
  rotate: 7deg;
  border: 0.13em double;
  border-radius: 0.2em;
  color: #1f7a48;
  font: 700 4.6cqw / 1.25 var(--font-heading);
  letter-spacing: 0.08em;
  text-transform: uppercase;
  opacity: 0.88;
  pointer-events: none;
}

@media (prefers-reduced-motion: no-preference) {
  .stamp { animation: stamp 220ms ease-in; }
}

@keyframes stamp { from { scale: 2.6; opacity: 0; } }
