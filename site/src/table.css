.game { display: grid; gap: 0.9rem; grid-template-columns: minmax(0, 1fr) }

@media (min-width: 52rem) {
  .game {
    /* The map is square, and is as large as the window's height allows. */
    grid-template-columns: minmax(0, max(26rem, 100dvh - 11.5rem)) minmax(23rem, 1fr);
    grid-template-rows: auto auto 1fr;
    column-gap: 1.75rem;
    align-items: start;
  }

  .game > * { grid-column: 2 }
  .game > .land { position: sticky; top: 4.5rem; grid-area: 1 / 1 / span 3 }
}
