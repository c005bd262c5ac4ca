.season-list { display: grid; grid-template-columns: minmax(0, 1fr); gap: 0.5rem }
.season-list :global(:is(th, td)) { height: auto; padding: 0.35rem 0.4rem; white-space: nowrap }
.row-link { color: var(--primary-text); text-decoration: underline }

.day-verdict { display: block; white-space: normal; line-height: 1.2 }
.day-verdict[data-category] { padding-inline-start: 0.4rem; border-inline-start: 0.5rem solid var(--tone) }
.day-verdict:not([data-category]) { color: var(--muted-foreground); font-style: italic }
