.season-list { display: grid; grid-template-columns: minmax(0, 1fr); gap: 0.5rem }
.season-list :global(:is(th, td)) { height: auto; padding: 0.35rem 0.4rem; white-space: nowrap }
.row-link { color: var(--primary-text); text-decoration: underline }
