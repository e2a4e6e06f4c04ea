header { display: flex; margin: 0; gap: 1rem; align-items: center; justify-content: space-between }
h2 { display: flex; gap: 0.5rem; align-items: center; margin: 0; font-family: var(--font-heading); font-size: 1.3rem }
p { margin: 0 }
footer { display: flex; justify-content: start; flex-wrap: wrap; gap: 0.5rem; margin-top: auto }

.round { color: var(--muted-foreground); white-space: nowrap }
.forecast { display: flex; flex-wrap: wrap; gap: 0.2rem 1.25rem; margin: 0; padding: 0; list-style: none }
.forecast strong { color: var(--ink) }
