.cards {
  display: grid;
  grid-template-columns: repeat(auto-fill, minmax(min(21rem, 100%), 1fr));
  gap: 1rem;
  margin: 0;
  padding: 0;
  list-style: none;
}

.cards li { margin: 0 }

.game-card {
  display: flex;
  gap: 1rem;
  padding: 0.75rem;
  border: 1px solid var(--border);
  border-radius: calc(var(--radius) * 1.5);
  background: var(--card);
  color: inherit;
  text-decoration: none;
}

.game-card:hover { border-color: var(--primary) }
.game-card.mine { border-color: var(--primary); box-shadow: 0 0 0 1px var(--primary) }
.game-card.mine h3 { color: var(--primary-text) }

.picture { flex: 0 0 7.5rem }
.facts { display: flex; flex: 1; flex-direction: column; gap: 0.2rem; min-width: 0 }
h3 { margin: 0.1rem 0 0.2rem; font-family: var(--font-heading); font-size: 1.15rem }
h3 { display: -webkit-box; -webkit-box-orient: vertical; -webkit-line-clamp: 2; overflow: hidden; overflow-wrap: anywhere }
.score span { overflow: hidden; text-overflow: ellipsis; white-space: nowrap }
.badge { align-self: start }
small { margin-top: auto }

.score { display: flex; gap: 0.5rem; align-items: center; margin: 0 }
.score::before { content: ""; flex: none; width: 0.6rem; height: 0.6rem; border-radius: 50%; background: var(--paint) }
.score strong { flex: none; margin: 0 0.25rem 0 auto; font-variant-numeric: tabular-nums }
