header { display: flex; flex-wrap: wrap; align-items: center; justify-content: space-between; gap: 0.2rem 1rem }
header p { flex-basis: 100% }

.totals, .days {
  display: grid;
  grid-template-columns: repeat(auto-fit, minmax(min(19rem, 100%), 1fr));
  align-items: start;
  gap: 0.8rem 2.5rem;
  font-size: 0.85rem;
}
.totals > div { display: grid; gap: 0.15rem }
h3 { margin: 0; font-family: var(--font-sans); font-size: 0.85rem; font-weight: 600 }
.over { white-space: nowrap }

.sum { display: flex; align-items: center; gap: 0.7rem; font-family: var(--font-heading) }
.sum b { font-size: 2.1rem; line-height: 1.1 }
.sum small { font-size: 1rem; font-weight: 400 }
.sum span {
  padding: 0.1rem 0.6rem;
  border-radius: 0.4rem;
  background: var(--tone);
  color: var(--on-tone);
  font-size: 1.1rem;
  font-weight: 700;
  white-space: nowrap;
}

.charts { display: grid; gap: 1rem }
.charts:empty { display: none }
