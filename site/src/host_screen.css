.pairing { display: grid; gap: 1rem; max-width: none }
.swap { place-self: center }

.bank {
  --emblem-size: 3.75rem;
  display: flex;
  gap: 1rem;
  align-items: center;
  min-width: 0;
  padding: 1rem;
  border-radius: var(--radius);
  background: color-mix(in srgb, var(--land) 35%, var(--background));
}

.bank label { flex: 1; min-width: 0 }
.bank select { width: 100%; min-width: 0 }

@media (min-width: 52rem) {
  .pairing { grid-template-columns: 1fr auto 1fr }
  .pairing > :global(:nth-child(n + 4)) { grid-column: 1 / -1 }
}
