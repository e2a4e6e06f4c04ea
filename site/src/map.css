.map { display: block; width: 100%; border-radius: calc(var(--radius) * 1.5) }
.map path { transition: d 0.5s ease-in-out }

.land { fill: var(--land) }
.plot rect { fill: light-dark(#ffffff61, #ffffff14); transition: fill 0.5s }
.map text { fill: light-dark(#000000a0, #ffffffb0); font-size: 14px; font-weight: 600; text-anchor: middle }
.marsh rect { fill: light-dark(#9fcbc4, #274d52) }

.shore, .water, .current, .old-bed, .pools, .reeds, .bulrushes, .roof, .trim {
  fill: none;
  stroke-linecap: round;
  stroke-linejoin: round;
}

.shore { stroke: light-dark(#a9dcf0, #27587a); stroke-width: 32 }
.water { stroke: light-dark(#4aa5d8, #3585b8); stroke-width: 23 }
.current { stroke: #ffffff70; stroke-width: 2; stroke-dasharray: 18 46 5 51; translate: -5px -5px; animation: flow 6s ease-out }
.current.slow { stroke-dasharray: 3 22 11 84; translate: 5px 5px; animation-duration: 9s }
.tree { fill: light-dark(#3f6b3a59, #00000047) }
.old-bed { stroke: light-dark(#2c7fb0, #7cc0ea); stroke-width: 4; stroke-dasharray: 1 10 }
.pools { stroke: light-dark(#3d8fb5, #5aa6cc); stroke-width: 2 }
.reeds { stroke: light-dark(#4c7a4a, #7fae73); stroke-width: 2 }
.bulrushes { stroke: light-dark(#6d4a2b, #b08a5e); stroke-width: 4.5 }

.shadow { fill: #00000024 }
.painted { fill: var(--paint) }
.roof { stroke: #3a2a26; stroke-width: 4 }
.trim { stroke: #fff8ec; stroke-width: 1.8 }
.sails { fill: #fff8ec; stroke: #3a2a4a; stroke-width: 1.5; stroke-linejoin: round }
.coin { fill: var(--paint); stroke: #fff8ec; stroke-width: 1.6; transition: fill 0.5s }

.rising, .sinking { transform-origin: 50px 66px }
.rising { animation: rise 0.35s ease-out }
.sinking { opacity: 0.5; transform: rotate(-22deg) scale(0.8); animation: sink 0.8s ease-in }

.emblem { flex: none; width: var(--emblem-size, 1.75rem); border-radius: 28%; background: var(--land) }

/* The water runs for a while after each move and then rests, since a game may be open for hours. */
@keyframes flow { 0%, 5% { opacity: 0 } 15% { opacity: 1 } to { stroke-dashoffset: -120 } }
@keyframes rise { from { opacity: 0; transform: scale(0.6) } }
@keyframes sink { from { opacity: 1; transform: none } }

@media (prefers-reduced-motion: reduce) {
  .map * { animation: none; transition: none }
}
