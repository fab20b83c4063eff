.roster {
  display: grid;
  gap: 0.3rem;
  margin: 0;
  padding: 0;
  list-style: none;
}

li {
  display: flex;
  align-items: center;
  gap: 0.6rem;
}

canvas {
  flex: none;
  width: 2.6rem;
  height: 2.6rem;
  border-radius: 0.35rem;
  background: color-mix(in srgb, var(--color) 28%, var(--night));
}

span { display: grid; line-height: 1.15 }
small { color: var(--mist) }
