.player { display: inline-flex; gap: 0.6rem; align-items: center }
.name { overflow: hidden; max-width: min(18rem, 26vw); text-overflow: ellipsis }

/* A phone keeps the rows, which are easier to compare than cards, and drops the last columns. */
@media (width < 36rem) {
  .standings :global(tr > :nth-child(n + 5)) { display: none }
}
