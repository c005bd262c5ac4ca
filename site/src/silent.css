.silence { display: grid; gap: 0.45rem }
.silence + .silence { padding-top: 0.6rem; border-top: 1px solid var(--line) }
button {
  display: flex;
  align-items: baseline;
  justify-content: space-between;
  gap: 0.5rem;
  width: 100%;
  min-height: 0;
  padding: 0;
}
button b { color: var(--silent) }
button[aria-expanded="false"] b { text-decoration: underline dotted; text-underline-offset: 0.2em }
small { color: var(--muted-foreground); font-size: 0.75rem }

.silence:has(ul) .tipping { font-weight: 600 }

ul {
  margin: 0;
  padding: 0;
  list-style: none;
  font-size: 0.82rem;
  font-variant-numeric: tabular-nums;
}
li {
  display: flex;
  justify-content: space-between;
  margin: 2px 0;
  padding-inline-start: 0.5rem;
  border-inline-start: 0.6rem solid var(--tone);
}

/* The slider's own track is hidden, and the bands are drawn in its place. */
.trial { display: grid; align-items: center }
.trial > * { grid-area: 1 / 1 }
.bands { display: flex; height: 0.6rem; margin: 0 9px; border-radius: 0.3rem; overflow: hidden }
.bands i { background: var(--tone) }
input { appearance: none; width: 100%; height: 1.75rem; min-height: 0; margin: 0; background: none }
input::-webkit-slider-runnable-track { height: 18px; background: none }
input::-moz-range-track { background: none }
input::-webkit-slider-thumb {
  appearance: none;
  width: 18px;
  height: 18px;
  margin: 0;
  border: 2px solid var(--panel);
  border-radius: 50%;
  background: var(--ink);
}
input::-moz-range-thumb {
  width: 14px;
  height: 14px;
  border: 2px solid var(--panel);
  border-radius: 50%;
  background: var(--ink);
}

.outcome { font-size: 0.8rem }
.outcome b { white-space: nowrap }
