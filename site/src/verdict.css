header { display: flex; align-items: center; justify-content: space-between }

.banner {
  display: flex;
  align-items: center;
  justify-content: space-between;
  gap: 0.5rem;
  padding: 0.3rem 0.8rem;
  border-radius: 0.5rem;
  background: var(--tone);
  color: var(--on-tone);
  transition: background 0.3s;
}
.category {
  font-family: var(--font-heading);
  font-size: 1.7rem;
  font-weight: 700;
  line-height: 1.4;
  white-space: nowrap;
}
.against { max-width: 6rem; font-size: 0.75rem; line-height: 1.2; text-align: end }
.nothing { padding: 1rem 0; color: var(--muted-foreground) }

dl { display: grid; grid-template-columns: 1fr 1fr; gap: 0.5rem; margin: 0 }
dt, dd { margin: 0; font-size: 0.8rem; color: inherit }
dt { font-weight: 600 }
dl .simple { color: var(--muted-foreground) }
.depth { font-family: var(--font-heading); font-size: 2.1rem; font-weight: 700; line-height: 1.1 }
.simple .depth { font-weight: 400 }
.depth small { font-size: 1rem; font-weight: 400 }

/* The dot beside each average's name is the key to its marker on the ruler. */
dt::before, .marker {
  content: "";
  display: inline-block;
  box-sizing: border-box;
  width: 0.7rem;
  height: 0.7rem;
  border: 2px solid var(--ink);
  border-radius: 50%;
  background: var(--panel);
}
dt::before { margin-inline-end: 0.35rem }
.weighted dt::before, .marker.weighted { background: var(--ink); z-index: 1 }

.ruler {
  position: relative;
  display: grid;
  grid-template-columns: repeat(5, 1fr);
  margin-top: 1rem;
  font-size: 0.68rem;
  line-height: 1.15;
  color: var(--muted-foreground);
}
.ruler span { padding-top: 0.3rem; border-top: 0.6rem solid var(--tone); text-align: center }
.ruler b { position: absolute; top: -1.05rem; translate: -50%; font-weight: 400 }
.marker {
  position: absolute;
  top: -0.15rem;
  width: 0.9rem;
  height: 0.9rem;
  translate: -50%;
  outline: 1.5px solid var(--panel);
  transition: left 0.3s;
}

.example-notice { display: grid; justify-items: start; gap: 0.3rem; font-weight: 600 }
