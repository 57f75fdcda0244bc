.actions { display: grid; gap: 0.5rem; }
.seat { display: grid; }
.main { height: 3rem; font-family: var(--font-heading); font-size: 1.35rem; font-weight: 700; }
.others { display: grid; grid-template-columns: 3fr 3fr 2fr; gap: 0.5rem; }
.others button { gap: 0.3rem; padding-inline: 0.4rem; font-size: 0.85rem; }

@media (max-width: 47rem) and (orientation: portrait), (max-width: 35rem) {
  .actions {
    position: sticky;
    bottom: 0;
    grid-template-columns: 1fr auto;
    margin: 0;
    padding: 0.5rem 1rem;
    background: #0f2122;
  }

  .main { height: auto; min-height: 2.9rem; padding-inline: 0.5rem; font-size: 1.15rem; }
  .others { gap: 0.3rem; }
  .others button { flex-direction: column; gap: 0.1rem; height: auto; font-size: 0.72rem; }
}
