h2 { margin: 0 0 0.4rem; font-size: 0.95rem }
ol, li { margin: 0; padding: 0; list-style: none }
.round { color: var(--muted-foreground); font-size: 0.75rem; font-variant-numeric: tabular-nums }

.chart { display: grid; grid-template-columns: repeat(12, minmax(0, 1fr)); column-gap: 1%; text-align: center }
.bars { display: flex; gap: 1px; align-items: end; height: 4.25rem; padding-top: 1rem; border-bottom: 2px solid var(--border) }
.bar { position: relative; flex: 1; border-radius: 3px 3px 0 0; background: var(--paint) }
.bar b { position: absolute; inset: auto -0.5rem 100%; color: var(--ink); font-size: 0.65rem; font-weight: 600 }

.moves button {
  display: flex;
  gap: 0.6rem;
  align-items: baseline;
  justify-content: start;
  width: 100%;
  padding: 0.3rem 0.5rem;
  border-inline-start: 3px solid var(--paint);
  border-radius: 0;
  text-align: start;
}

.moves button:is(:hover, [aria-current]) { background: color-mix(in srgb, var(--land) 35%, var(--background)) }
.moves .round { flex: 0 0 1.1rem; text-align: end }
