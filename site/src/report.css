/* It has room for two lines, so the table doesn't jump when the words change. */
.report { min-height: 2lh; max-width: 46rem; margin: 0 auto; text-align: center; text-wrap: balance; }
.report strong { color: #ffb3a6; }
.report b { color: var(--gold); font-weight: 600; }

@media (max-width: 47rem) and (orientation: portrait), (max-width: 35rem) {
  /* However long the report is, it can't push a dial out of sight. */
  @media (min-height: 46rem) {
    .report { height: 5lh; align-content: center; overflow-y: auto; }
  }
}
