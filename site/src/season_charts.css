figure {
  --hatch: repeating-linear-gradient(120deg, transparent 0 4px, var(--stripe) 4px 5px);
  --stripe: light-dark(#b4b9be, #4d5863);
  --wet: light-dark(#3577b8, #569ddd);
  --dry: light-dark(#d19a2c, #edb458);
  margin: 0;
}
figcaption { margin: 0 0 0.4rem; font-size: 0.85rem; color: inherit }

svg {
  display: block;
  width: 100%;
  height: 8rem;
  overflow: visible;
  border-bottom: 1px solid var(--ink);
  background: var(--hatch);
}
.counted { fill: var(--paper) }
path.wet { fill: var(--wet) }
path.dry { fill: var(--dry) }
path.fallen, path.expected { fill: none; stroke-linejoin: round; vector-effect: non-scaling-stroke }
path.fallen { stroke: var(--wet); stroke-width: 3; stroke-linecap: round }
path.expected { stroke: var(--ink); stroke-width: 1.5; stroke-dasharray: 5 3 }

.axis, ul { display: flex; font-size: 0.75rem; color: var(--muted-foreground) }
.axis { justify-content: space-between }
ul { flex-wrap: wrap; justify-content: center; gap: 0 0.9rem; margin: 0; padding: 0 }
li { display: flex; align-items: center; gap: 0.35rem; margin: 0 }
li::before { content: ""; width: 1.2rem }
li.wet::before { height: 0.75rem; background: var(--wet) }
li.dry::before { height: 0.3rem; background: var(--dry) }
li.left-out::before { height: 0.75rem; border: 1px solid var(--stripe); background: var(--hatch) }
li.fallen::before { border-top: 3px solid var(--wet) }
li.expected::before { border-top: 2px dashed var(--ink) }
