.dials { display: grid; grid-template-columns: auto minmax(0, 1fr) 4.6rem; align-items: center; gap: 0.2rem 0.7rem; }
label { font-weight: 600; }
input { width: 100%; height: 1.75rem; margin: 0; }
.reading { color: var(--soft); font-size: 0.85rem; font-variant-numeric: tabular-nums; text-align: end; white-space: nowrap; }

@media (max-width: 47rem) and (orientation: portrait), (max-width: 35rem) {
  .dials { row-gap: 0; }
}
