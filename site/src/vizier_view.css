.vizier {
  padding: 0.45rem;
  border-radius: var(--radius);
  background: var(--night);
}

.summons {
  display: grid;
  grid-template-columns: auto minmax(0, 1fr);
  align-items: center;
  gap: 0.1rem 0.6rem;
}

canvas {
  grid-row: span 2;
  width: 3.2rem;
  height: 3.2rem;
  border-radius: 0.35rem;
  background: #3a3260;
}

button { font-size: 1rem; font-weight: 700 }
small { color: var(--mist); font-size: 0.82rem; line-height: 1.2; text-align: center }

.report {
  margin: 0.45rem 0 0;
  padding: 0 0 0 0.5rem;
  border: 0;
  border-radius: 0;
  border-inline-start: 3px solid var(--gold);
  font-size: 0.95rem;
  line-height: 1.2;
}

.report summary { margin: 0; padding: 0; color: var(--gold); font-weight: 700 }
.report p { margin: 0.2rem 0 0 }

/* This is the key to his marks on the chart. */
.marked::before {
  content: "?" / "";
  display: inline-block;
  width: 1rem;
  margin-inline-end: 0.4rem;
  background: var(--mark);
  color: var(--night);
  font: 700 0.85rem / 1rem system-ui, sans-serif;
  text-align: center;
}

.stale { border-inline-start: 3px dotted var(--mist); color: var(--mist) }
.stale summary { color: #ffb3a8 }
