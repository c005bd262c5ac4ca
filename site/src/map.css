.map {
  margin: 0 auto;
  width: 100%;
  max-width: clamp(30rem, 89dvh - 12.5rem, 44rem);
  container-type: inline-size;
}
#map { position: relative; width: calc(100cqw - 1rem); margin: 0.5rem }
svg { display: block; width: 100%; height: auto; overflow: visible }

/* Land that no gauge speaks for is gray, and never the color of dry land. */
.land { fill: light-dark(#e4e6e8, #262d34) }
.patch {
  fill: var(--shade);
  stroke: var(--panel);
  stroke-width: 3;
  stroke-linejoin: round;
  transition: fill 0.3s;
}
.border, .highlight { fill: none; stroke: var(--ink); stroke-linejoin: round; pointer-events: none }
.border { stroke-width: 3 }
.highlight { stroke-width: calc(6px / var(--zoom)) }

figcaption {
  display: flex;
  flex-wrap: wrap;
  justify-content: center;
  gap: 0.25rem 0.75rem;
  margin-top: 0.5rem;
  font-size: 0.75rem;
  color: var(--muted-foreground);
}
.legend { display: flex; margin: 0; padding: 0; list-style: none }
.legend li { width: 2.1rem; margin: 0; border-top: 0.6rem solid var(--shade) }

pattern path { stroke: var(--silent); stroke-width: 2; opacity: 0.4 }
.unheard { stroke: var(--silent); stroke-width: 2.5; stroke-dasharray: 16 12; pointer-events: none }
.hatched::before {
  content: "";
  display: inline-block;
  width: 1.2rem;
  height: 0.75rem;
  margin-inline-end: 0.35rem;
  border: 1px dashed var(--silent);
  background: repeating-linear-gradient(120deg, transparent 0 3px, var(--silent) 3px 3.6px);
  vertical-align: -0.1rem;
}
