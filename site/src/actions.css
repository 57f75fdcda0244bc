.actions { display: grid; gap: 0.5rem; }
.main { height: 3rem; font-family: var(--font-heading); font-size: 1.35rem; font-weight: 700; }
.others { display: flex; gap: 0.5rem; }
.others button { flex: 1 1 auto; gap: 0.3rem; padding-inline: 0.4rem; font-size: 0.85rem; }

/* It has room for two lines, so the table doesn't jump when the words change. */
.report { min-height: 2lh; max-width: 46rem; margin: 0 auto; text-align: center; text-wrap: balance; }
.report strong { color: #ffb3a6; }
