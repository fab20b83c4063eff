.desk {
  display: flex;
  flex-direction: column;
  gap: 0.75rem;
  min-height: var(--chart-size);
  padding: 0.85rem;
  border: 1px solid var(--edge);
  border-radius: var(--radius);
  background: var(--stone);
}

.tally p {
  display: flex;
  justify-content: space-between;
  align-items: baseline;
  margin-bottom: 0.35rem;
}

.tally b { font-size: 1.2rem }
.tally span { color: var(--mist) }

.seals {
  display: grid;
  grid-template-columns: repeat(auto-fill, 0.55rem);
  gap: 0.2rem;
}

.seals i {
  aspect-ratio: 1;
  border-radius: 50%;
  background: #c2485a;
  transition: background-color 0.4s, scale 0.4s;
}

.seals .within-par { background: var(--gold) }
.seals .spent { background: var(--edge); scale: 0.6 }
