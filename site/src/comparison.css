.charts {
  display: grid;
  grid-template-columns: repeat(auto-fit, minmax(min(22rem, 100%), 1fr));
  gap: 1rem 2.5rem;
}
figure { margin: 0 }
figcaption { font-size: 0.85rem; color: inherit }

.chart {
  position: relative;
  display: flex;
  height: 10rem;
  margin: 1.6rem 0 4.6rem;
  border-bottom: 1px solid var(--ink);
}
.column {
  position: relative;
  display: flex;
  flex-basis: 0;
  align-items: end;
  min-width: 0;
  container-type: inline-size;
  transition: flex-grow 0.3s;
}
.column i {
  flex: 1;
  min-height: 2px;
  border-inline-end: 1px solid var(--panel);
  background: var(--shade);
  transition: height 0.3s;
}
.selected i { box-shadow: inset 0 0 0 2px var(--ink) }

/* A name stands on end under a narrow bar, and is left off one that has no room for it. */
.column span {
  position: absolute;
  top: calc(100% + 0.3rem);
  left: 50%;
  max-height: 4.3rem;
  translate: -50%;
  overflow: hidden;
  color: var(--muted-foreground);
  font-size: 0.7rem;
  line-height: 1.1;
  text-overflow: ellipsis;
  white-space: nowrap;
  writing-mode: vertical-rl;
}
@container (width > 4.4rem) { .column span { max-width: 100%; writing-mode: horizontal-tb } }
@container (width < 0.45rem) { .column span { display: none } }

.level {
  position: absolute;
  inset-inline: 0;
  border-bottom: 2px dashed var(--ink);
  font-weight: 700;
  text-align: end;
  pointer-events: none;
  transition: bottom 0.3s;
}
