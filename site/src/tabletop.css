/* The table keeps the canvas's shape, so that things can be placed on it by percentages. */
.table { position: relative; container-type: inline-size; user-select: none; }
canvas { display: block; width: 100%; height: auto; }

.tags { margin: 0; padding: 0; list-style: none; pointer-events: none; }

.tag {
  position: absolute;
  display: flex;
  align-items: center;
  gap: 0.3em;
  margin: 0;
  padding: 0 0.45em;
  translate: -0.25em -55%;
  border-radius: 0.35em;
  background: #4a3d2c;
  color: #fff;
  font-size: clamp(10px, 1.7cqw, 18px);
  font-weight: 700;
  font-variant-numeric: tabular-nums;
  line-height: 1.4;
  white-space: nowrap;
}

.tag b { font-weight: 400; opacity: 0.8; }
.tag :global(svg) { width: 1em; height: 1em; stroke-width: 3.5; }
.tag.exact { background: #1f7a48; }
.tag.clean { background: #9a5a1c; font-weight: 400; }
.tag.over { background: #c22f22; font-weight: 700; }
