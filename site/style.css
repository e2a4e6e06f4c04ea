@import "stet/look";

@palette { color: #1d6f9c; gray: warm }

:root {
  --font-heading: "Iowan Old Style", "Palatino Linotype", Palatino, Georgia, serif;
  --radius: 0.7rem;
}

/* Each country's colors: its ground, its buildings, and text about it. */
.west { --land: light-dark(#ecd596, #5a4a24); --paint: light-dark(#bb3f2b, #e2634b); --ink: light-dark(#9c3220, #ffa792) }
.east { --land: light-dark(#b7d698, #33502f); --paint: light-dark(#5a47a8, #9583e6); --ink: light-dark(#4d3b99, #c3b7ff) }

h1, .flow > section > h2, .columns > section > h2 { font-family: var(--font-heading) }
.flow > section, .columns > section { border-top: 1px solid var(--border) }
.own-name { overflow: hidden; max-width: 10rem; text-overflow: ellipsis; white-space: nowrap }

/* Any of these may hold a name. It wraps, and a letter that's too wide for a line is cut short. */
:where(h1, h2, hgroup, p, .list > li > div, .toast > span, [role=alert] > span, .has-name) {
  min-width: 0;
  overflow-x: clip;
  overflow-wrap: anywhere;
}

/* The list of withdrawn invitations can be longer than the window. */
.toast > span { max-height: 40dvh; overflow-y: auto }

/* A host's six links would crowd the name out of a tablet's top bar. */
@media (48rem < width < 64rem) {
  header:has(> nav > :nth-child(6)) :is(nav svg, .own-name) { display: none }
}

.sign-in { width: 100%; max-width: 24rem; margin-inline: auto }
.signed-out { visibility: hidden }
.sign-in-again { width: 26rem; border: 0; background: none; box-shadow: none }
.sign-in-again[open] { display: grid; gap: 1rem }
.sign-in-again > .row { order: -1 }
.sign-in-again::backdrop { background: var(--background) }
fieldset[name=code] { display: contents }
