@import "stet/look";

@palette { color: #f0bd45 }

:root {
  --font-sans: "Iowan Old Style", "Palatino Linotype", Palatino, Georgia, "Liberation Serif", serif;
  --font-heading: var(--font-sans);
  --font-size: 1rem;
  --radius: 0.5rem;
  --night: #17142a;
  --stone: #241f3d;
  --edge: #403863;
  --gold: #f6c445;
  --cream: #f4e9cf;
  --mist: #b9b0d4;
  --secondary: #3a3260;
  --accent: #3a3260;
  --muted-foreground: var(--mist);
}

html { background: var(--night) }

body {
  background: radial-gradient(120% 90% at 50% 0, #2a2248, var(--night) 70%) fixed;
  color: var(--cream);
  font-variant-numeric: lining-nums;
}

/* The chart is as large as the window allows, and the other columns match its height. */
.palace {
  --chart-size: clamp(24rem, min(100dvh - 9.5rem, 100vw - 39rem), 56rem);
  max-width: calc(var(--chart-size) + 48rem);
  margin-inline: auto;
  padding: 0 1.25rem 1rem;
  background: none;
  color: inherit;
}

.masthead {
  display: flex;
  align-items: center;
  gap: 0.25rem 1rem;
  min-height: 4.25rem;
}

h1 {
  font-size: 1.9rem;
  font-weight: 700;
  letter-spacing: 0.01em;
  color: var(--gold);
}

.masthead > * { margin: 0 }
.masthead nav { display: flex; gap: 0.35rem; margin-inline-start: auto }

#court { color: var(--mist); font-size: 1.1rem; font-style: italic }

main {
  display: grid;
  grid-template-columns: minmax(0, 1fr) var(--chart-size) minmax(17.5rem, 1fr);
  gap: 1rem;
  align-items: start;
}

dialog, .floating-panel, .toast {
  border: 1px solid var(--edge);
  background: var(--stone);
  color: var(--cream);
}

canvas { display: block }

#hall {
  width: 100%;
  height: var(--chart-size);
  border-radius: var(--radius);
  box-shadow: 0 0.5rem 2rem #0008;
}

#chart {
  width: 100%;
  aspect-ratio: 1;
  border-radius: var(--radius);
  box-shadow: 0 0.5rem 2rem #0008;
  cursor: pointer;
  touch-action: none;
  user-select: none;
  -webkit-tap-highlight-color: transparent;
}

#readout, #news {
  min-height: 3rem;
  margin-top: 0.6rem;
  text-align: center;
  line-height: 1.35;
}

#readout { color: var(--mist) }
