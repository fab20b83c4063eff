.desk {
  display: flex;
  flex-direction: column;
  gap: 0.75rem;
  min-height: var(--chart-size);
  padding: 0.85rem;
  border: 1px solid var(--edge);
  border-radius: var(--radius);
  background: var(--stone);
}

.desk .tally p {
  display: flex;
  justify-content: space-between;
  align-items: baseline;
  margin-bottom: 0.35rem;
}

.tally b { font-size: 1.2rem }
.tally span { color: var(--mist) }
.tally small { display: block; margin-top: 0.2rem; color: var(--mist); line-height: 1; text-align: end }

.seals {
  display: grid;
  grid-template-columns: repeat(auto-fill, 0.55rem);
  gap: 0.2rem;
}

.seals i {
  aspect-ratio: 1;
  border-radius: 50%;
  background: #c2485a;
  transition: background-color 0.4s, scale 0.4s;
}

.seals .within-par { background: var(--gold) }
.seals .spent { background: var(--edge); scale: 0.6 }

.desk :global([role="tablist"]) {
  display: flex;
  gap: 0.2rem;
  padding: 0.2rem;
  border: 0;
  border-radius: var(--radius);
  background: var(--night);
  box-shadow: none;
}

.desk :global([role="tab"]) {
  flex: 1;
  justify-content: center;
  margin: 0;
  padding: 0.35rem 0;
  border: 0;
  border-radius: 0.35rem;
  color: var(--mist);
  font-size: 1.05rem;
  font-weight: 700;
  box-shadow: none;
}

.desk :global([role="tab"][aria-selected="true"]) {
  background: var(--cream);
  color: var(--night);
}

.desk :global([role="tabpanel"]) {
  display: flex;
  flex-direction: column;
  gap: 0.6rem;
  margin: 0;
  padding: 0;
  line-height: 1.3;
}

.evidence {
  display: grid;
  gap: 0.25rem;
  margin: 0;
  padding: 0;
  color: var(--mist);
  list-style: none;
}

.evidence li {
  display: flex;
  align-items: center;
  gap: 0.55rem;
}

.evidence i {
  width: 0.95rem;
  height: 0.95rem;
  border-radius: 50%;
}

.evidence .exact {
  background: linear-gradient(90deg, #29233f 50%, #b4d2d6 50%);
  box-shadow: 0 0 0 1px #b4d2d6;
}

.evidence .too-few { background: var(--gold) }
.evidence .too-many { background: #e23545; border-radius: 0; rotate: 45deg; scale: 0.85 }

.desk p { margin: 0 }

.hush { color: var(--gold); font-size: 1.15rem; font-style: italic }
.goal { color: var(--gold); font-style: italic }

@media (width < 66rem) {
  .desk { min-height: 0 }
}

/* On an upright phone, the tools come first, next to the chart that they work on. */
@media (width < 44rem) and (orientation: portrait), (width < 35rem) {
  .desk { gap: 0.6rem; padding: 0.6rem }
  .desk :global([role="tablist"]) { order: -1 }
}
