/* A pin keeps its size however far the map is zoomed. */
.pin {
  position: absolute;
  width: auto;
  min-height: 0;
  padding: 0;
  border-radius: 1rem;
  cursor: grab;
  user-select: none;
  translate: -50% -50%;
  scale: calc(1 / var(--zoom));
}
b {
  display: block;
  min-width: 1.4rem;
  padding: 0 0.35rem;
  border: 1.5px solid var(--ink);
  border-radius: 1rem;
  background: var(--panel);
  color: var(--ink);
  font-size: 0.75rem;
  line-height: 1.2rem;
  text-align: center;
  font-variant-numeric: tabular-nums;
}
span {
  position: absolute;
  top: 100%;
  left: 50%;
  translate: -50% 1px;
  padding: 0 0.2rem;
  border-radius: 0.25rem;
  background: color-mix(in srgb, var(--panel) 78%, transparent);
  color: var(--ink);
  font-size: 0.66rem;
  font-weight: 600;
  line-height: 1.25;
  white-space: nowrap;
}
.silent b { border-style: dashed; border-color: var(--silent); color: var(--silent) }
.pin[aria-pressed="true"] { z-index: 1 }
.pin:focus-visible { z-index: 2 }
.pin[aria-pressed="true"] b { background: var(--ink); color: var(--panel) }

/* Only the pin that she has tapped keeps a finger from scrolling. */
.pin.ready { z-index: 2; touch-action: none }
.ready b { box-shadow: 0 0 0 3px var(--panel), 0 0 0 6px var(--silent) }
.ready span { translate: -50% 7px }
.pin:active { cursor: grabbing }

/* A small map has no room for the names of gauges that are close together, until it's zoomed. */
@container (width < 28rem) {
  .crowded[aria-pressed="false"]:not(:focus-visible) span { display: none }
}
