.player { display: inline-flex; gap: 0.6rem; align-items: center }
