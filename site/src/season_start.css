form { display: grid; gap: 0.6rem }
h2 { margin: 0 0 0.3rem; font-family: var(--font-heading); font-size: 1.4rem }
div { display: grid; grid-template-columns: 5rem 1fr; gap: 0.6rem }
