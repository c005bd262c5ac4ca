form { display: grid; gap: 0.6rem }
h2 { margin: 0 0 0.3rem; font-family: var(--font-heading); font-size: 1.4rem }
p { margin: 0; font-size: 0.85rem }
label { display: grid; grid-template-columns: 1fr 4.6rem 1fr; align-items: center; gap: 0.6rem }
label > * { grid-area: auto }
label[data-category] { background: linear-gradient(to right, var(--tone) 0.5rem, transparent 0) }
label[data-category] > :first-child { padding-inline-start: 1rem }
label > :last-child { font-weight: 400; line-height: 1.2 }
input { text-align: end }
small { display: block; color: var(--muted-foreground) }
footer .ghost { margin-inline-end: auto }
