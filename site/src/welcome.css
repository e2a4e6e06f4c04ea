.welcome { display: grid; gap: 1.5rem 3.5rem }
h1 { margin: 0 0 0.5rem; font-size: 2.1rem; line-height: 1.1 }
.pitch p { margin: 0; color: var(--muted-foreground); font-size: 1.05rem }
.picture { order: 1 }
.welcome > :global(.sign-in) { max-width: none }

@media (min-width: 52rem) {
  .welcome { grid-template: auto 1fr / 1fr 26rem; align-items: start }
  .picture { grid-area: 1 / 1 / span 2 }
}
