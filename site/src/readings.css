.readings :global(:is(th, td)) { height: auto; padding: 0.25rem 0.4rem; white-space: nowrap }
.readings :global(tr:has(.selected)) {
  --row-background: color-mix(in srgb, var(--primary) 12%, var(--panel));
}
.name {
  font-weight: 600;
  display: block;
  max-width: 6.4rem;
  white-space: normal;
  overflow-wrap: break-word;
  line-height: 1.1rem;
}
/* The name and its mark are no taller than the field, so the rows stay put when a mark goes. */
.example-mark { display: block; color: var(--silent); font-size: 0.75rem; line-height: 0.8rem }

.entry {
  width: 4.4rem;
  min-height: 1.9rem;
  height: 1.9rem;
  padding: 0 0.5rem;
  text-align: end;
  font-variant-numeric: tabular-nums;
}
.entry.off { color: var(--muted-foreground); text-decoration: line-through }

.share { min-width: 6.2rem; display: flex; align-items: center; justify-content: end; gap: 0.4rem }
.share.none { color: var(--silent); font-style: italic }
.track { width: 2.8rem; margin-inline-end: auto }
.track i {
  display: block;
  height: 0.45rem;
  border-radius: 0.2rem;
  background: var(--primary-text);
  opacity: 0.7;
  transition: width 0.3s;
}

.total {
  display: flex;
  justify-content: space-between;
  margin: 0;
  padding: 0 0.4rem;
  font-weight: 600;
}

@media (width < 25rem) {
  .track { display: none }
  .share { min-width: 0; white-space: normal }
  .readings :global(th) { white-space: normal }
}
