.roster {
  display: grid;
  gap: 0.3rem;
  margin: 0;
  padding: 0;
  list-style: none;
}

li {
  display: flex;
  align-items: center;
  border-radius: 0.45rem;
  transition: background-color 0.15s;
}

li:has(button.seat:enabled:hover) { background: #ffffff0d }

li.chosen {
  background: color-mix(in srgb, var(--color) 22%, transparent);
  box-shadow: 0 0 0 2px var(--color);
}

.seat {
  display: flex;
  flex: 1;
  justify-content: start;
  align-items: center;
  gap: 0.6rem;
  min-width: 0;
  color: inherit;
  text-align: start;
}

.seat:disabled { opacity: 1; cursor: default }

canvas {
  flex: none;
  width: 2.6rem;
  height: 2.6rem;
  border-radius: 0.35rem;
  background: color-mix(in srgb, var(--color) 28%, var(--night));
}

.seat > span { display: grid; line-height: 1.15 }
small { color: var(--mist) }

@media (width < 44rem) and (orientation: portrait), (width < 35rem) {
  .roster { grid-template-columns: 1fr 1fr; font-size: 0.85rem }
  .seat { gap: 0.35rem; font-size: inherit }
  .icon { width: 1.5rem; min-width: 0; padding: 0 }
  canvas { width: 2.2rem; height: 2.2rem }
  small { display: block; font-size: 0.75rem }
}
