h2 {
  margin: 0;
  outline: none;
  color: var(--gold);
  font-size: 1.35rem;
  font-weight: 700;
}

.lost h2 { color: #8fd3dc }

p { margin: 0 0 0.5rem; color: var(--mist) }

ul {
  display: grid;
  gap: 0.2rem;
  margin: 0;
  padding: 0;
  list-style: none;
}

li {
  display: flex;
  align-items: center;
  gap: 0.6rem;
  margin: 0;
  color: var(--mist);
}

li :global(svg) { width: 1.5rem; height: 1.5rem; opacity: 0.45 }

.earned { color: var(--cream) }
.earned :global(svg) { color: var(--gold); fill: currentColor; opacity: 1 }

.what-next { display: grid; gap: 0.45rem }
