h2 { outline: none }
.caution { color: #ffb3a8 }

.realms {
  display: grid;
  grid-template-columns: 1fr 1fr;
  gap: 0.6rem;
  margin-block: 1rem;
}

.realm {
  display: grid;
  justify-content: center;
  justify-items: center;
  gap: 0.15rem;
  padding: 0.9rem 0.4rem;
  border: 1px solid var(--edge);
  border-radius: var(--radius);
  background: var(--night);
  color: inherit;
  text-align: center;
}

.realm:hover { border-color: var(--gold) }
.realm b { font-size: 1.35rem }
.realm small { color: var(--mist) }

.best { display: flex; gap: 0.2rem; color: #5b5285 }
.earned { color: var(--gold) }
.earned :global(svg) { fill: currentColor }

footer { display: flex; justify-content: space-between }
