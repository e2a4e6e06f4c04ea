/* The tracks are in the same proportions as the picture in map.stet. */
.buttons {
  position: absolute;
  inset: calc(100% * 20 / 540) 0;
  display: grid;
  grid-template: repeat(5, minmax(0, 1fr)) / minmax(0, 70fr) repeat(4, minmax(0, 100fr)) minmax(0, 70fr);
  place-items: center;
}

button { display: flex; gap: 0; align-items: center; justify-content: center; height: auto; min-height: 0; padding: 0; box-shadow: none }
button :global(svg) { width: 1.25rem; height: 1.25rem }
.arrow :global(svg) { margin-inline: -0.2rem }

.square { width: 74%; aspect-ratio: 1; border: 0; border-radius: 22%; background: none; color: transparent; opacity: 1 }
.square.allowed { color: light-dark(#0007, #fff8) }
.square.allowed:hover { background: light-dark(#fff9, #fff3); color: var(--foreground) }
.square.latest { box-shadow: 0 0 0 2px light-dark(#fff, #fff7) }
.square[aria-pressed=true] { box-shadow: 0 0 0 3px var(--destructive) }
.square.allowed[aria-pressed=true] { background: none; color: transparent; box-shadow: 0 0 0 3px var(--primary) }

.arrow { width: 66%; aspect-ratio: 1; margin-right: 18%; border: 0; border-radius: 50%; background: none; color: transparent; font-weight: 600 }
.arrow:not(.allowed) :global(svg) { visibility: hidden }
.arrow:nth-child(6n) { margin: 0 0 0 18% }
.arrow:not(.allowed) { border: 1.5px dashed light-dark(#0003, #fff3) }
.arrow:disabled { visibility: hidden }
.arrow.allowed { background: var(--card); color: var(--primary-text); box-shadow: 0 1px 4px #0004 }
.arrow:not(.allowed)[aria-pressed=true] { box-shadow: 0 0 0 3px var(--destructive) }
.arrow.allowed:is(:hover, [aria-pressed=true]) { background: var(--primary); color: var(--primary-foreground) }
