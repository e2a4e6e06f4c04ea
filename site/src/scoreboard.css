.scoreboard { display: grid; grid-template-columns: 1fr 1fr; gap: 0.75rem }

.country {
  --emblem-size: 2.4rem;
  display: flex;
  flex-wrap: wrap;
  gap: 0.4rem 0.5rem;
  align-items: baseline;
  justify-content: space-between;
  min-width: 0;
  padding: 0.7rem 0.85rem;
  border: 2px solid transparent;
  border-radius: var(--radius);
  background: color-mix(in srgb, var(--land) 35%, var(--background));
}

.country.active { border-color: var(--paint) }

header { display: flex; flex-wrap: nowrap; gap: 0.6rem; align-items: center; width: 100% }
header div { min-width: 0 }
h2 { overflow: hidden; margin: 0; font-size: 1.1rem; text-overflow: ellipsis; white-space: nowrap }
small { display: block; color: var(--ink); white-space: nowrap }
p { margin: 0; font-size: 0.85rem; font-variant-numeric: tabular-nums }
.coins strong { font-family: var(--font-heading); font-size: 1.9rem; line-height: 1 }
.income { color: var(--ink); font-weight: 600 }

@media (width < 30rem) {
  .country { --emblem-size: 1.9rem; gap: 0.2rem; padding: 0.45rem 0.55rem }
  h2 { font-size: 1rem }
  p, small { font-size: 0.75rem }
  .coins strong { font-size: 1.3rem }
}
