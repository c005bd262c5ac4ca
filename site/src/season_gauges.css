/* The five columns have to fit across a phone. */
.season-gauges :global(:is(th, td)) { height: auto; padding: 0.25rem 0.2rem; font-size: 0.75rem; line-height: 1.2 }
.season-gauges :global(th) { white-space: normal; vertical-align: bottom }
.season-gauges :global(td) { white-space: nowrap }

.gauge { display: block; min-width: 4.7rem; font-weight: 600; white-space: normal; overflow-wrap: anywhere }
small { display: block; color: var(--muted-foreground); font-size: 0.68rem; font-weight: 400; white-space: nowrap }
