.game { display: grid; gap: 0.9rem; grid-template-columns: minmax(0, 1fr) }
.board { position: relative }
.more { display: grid; gap: 1rem; grid-template-columns: minmax(0, 1fr) }

.turn { display: flex; flex-direction: column; gap: 0.5rem; padding: 0.9rem 1rem; outline: none }
.turn.mine { border-color: var(--primary); box-shadow: 0 0 0 1px var(--primary) }

/* On a phone, the question stays in view above the navigation bar. */
@media (width < 52rem) {
  .turn.asking { position: sticky; bottom: 4rem }
}

@media (min-width: 52rem) {
  .game {
    /* The map is square, and is as large as the window's height allows. */
    grid-template-columns: minmax(0, max(26rem, 100dvh - 11.5rem)) minmax(23rem, 1fr);
    grid-template-rows: auto auto 1fr;
    column-gap: 1.75rem;
    align-items: start;
  }

  .board { position: sticky; top: 4.5rem; grid-area: 1 / 1 / span 3 }

  /* What's below stays put when a move is chosen. */
  .turn { min-height: 10rem }
}
