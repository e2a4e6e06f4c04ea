.lessons { display: grid; grid-template-columns: repeat(auto-fit, minmax(min(15rem, 100%), 1fr)); gap: 1.75rem }
figure { margin: 0 }
figcaption { color: inherit; font-size: inherit }
h2 { font-family: var(--font-heading); font-size: 1.25rem }
figure h2 { margin: 0.75rem 0 0.25rem }
