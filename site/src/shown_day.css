h2 { margin: 0 0 0.75rem; font-family: var(--font-heading); font-size: 1.4rem; outline: none }
