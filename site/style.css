@import "stet/look";

@palette { color: #f0bd45 }

:root {
  --font-sans: "Iowan Old Style", "Palatino Linotype", Palatino, Georgia, "Liberation Serif", serif;
  --font-heading: var(--font-sans);
  --font-size: 1rem;
  --radius: 0.5rem;
  --night: #17142a;
  --stone: #241f3d;
  --edge: #403863;
  --gold: #f6c445;
  --cream: #f4e9cf;
  --mist: #b9b0d4;
}

html { background: radial-gradient(90rem 40rem at 50% 0, #2a2248, var(--night) 80%) no-repeat var(--night) }

body {
  background: none;
  color: var(--cream);
  font-variant-numeric: lining-nums;
}

/* The chart is as large as the window allows, and the other columns match its height. */
.palace {
  --secondary: #3a3260;
  --accent: #3a3260;
  --muted-foreground: var(--mist);
  --chart-size: clamp(24rem, min(100dvh - 9.5rem, 100vw - 39rem), 56rem);
  max-width: calc(var(--chart-size) + 48rem);
  margin-inline: auto;
  padding: 0 1.25rem 1rem;
  background: none;
  color: inherit;
}

.masthead {
  display: flex;
  align-items: center;
  gap: 0.25rem 1rem;
  min-height: 4.25rem;
}

h1 {
  font-size: 1.9rem;
  font-weight: 700;
  letter-spacing: 0.01em;
  color: var(--gold);
}

.masthead hgroup { display: flex; flex-wrap: wrap; align-items: baseline; gap: 0 1rem }
.masthead :is(hgroup, h1, p) { margin: 0 }
.masthead nav { display: flex; gap: 0.35rem; margin-inline-start: auto }

#court { color: var(--mist); font-size: 1.1rem; font-style: italic }

main {
  display: grid;
  grid-template-columns: minmax(0, 1fr) var(--chart-size) minmax(17.5rem, 1fr);
  gap: 1rem;
  align-items: start;
}

dialog, .floating-panel, .toast {
  border: 1px solid var(--edge);
  background: var(--stone);
  color: var(--cream);
}

canvas { display: block }

#hall {
  width: 100%;
  height: var(--chart-size);
  border-radius: var(--radius);
  box-shadow: 0 0.5rem 2rem #0008;
}

#chart {
  width: 100%;
  aspect-ratio: 1;
  border-radius: var(--radius);
  box-shadow: 0 0.5rem 2rem #0008;
  cursor: pointer;
  touch-action: none;
  user-select: none;
  -webkit-tap-highlight-color: transparent;
}

#readout, #news {
  min-height: 3rem;
  margin-top: 0.6rem;
  text-align: center;
  line-height: 1.35;
}

#readout { color: var(--mist) }

/* The desk can be longer than the window. Wherever it's beside the chart, and the window is as tall
   as the smallest chart, the chart stays in view. In a short window, the gaps and the line under it
   give way first. The set height stops the page's end, which is rounded to a whole pixel, from
   pushing the chart up. */
@media (width >= 66rem) and (height >= 24rem),
  (35rem <= width < 66rem) and (height >= 19rem) and (orientation: landscape),
  (width >= 44rem) and (orientation: portrait) {
  .palace {
    --spare-height: calc(100dvh - var(--chart-size));
    --top-gap: clamp(0rem, var(--spare-height) - 4.65rem, 1rem);
  }

  .chart {
    position: sticky;
    top: var(--top-gap);
    height: min(var(--chart-size) + 3.6rem, 100dvh - var(--top-gap) - 1rem - 1px);
  }

  #readout {
    margin-top: clamp(0rem, var(--spare-height) - 4.05rem, 0.6rem);
    line-height: clamp(1rem, var(--spare-height) / 3, 1.35rem);
  }
}

/* So does the throne room where it has a column of its own, with room for the news under it. */
@media (width >= 66rem) and (height >= 24rem) {
  .hall { position: sticky; top: var(--top-gap) }

  #hall { max-height: calc(100dvh - 6rem) }
}

/* In a middling window, the throne room lies down above the desk. */
@media (width < 66rem) {
  .palace { --chart-size: clamp(19rem, min(100dvh - 6rem, 100vw - 22rem), 44rem) }

  main {
    grid-template-columns: var(--chart-size) minmax(0, 1fr);
    grid-template-rows: auto 1fr;
    row-gap: 0;
  }

  .chart { grid-area: 1 / 1 / 3 / 2 }

  #hall { height: 12rem }
}

/* If that window is upright, there's room for it above the chart. */
@media (width < 66rem) and (orientation: portrait) {
  .chart { grid-area: 2 / 1 }
  .desk { grid-area: 1 / 2 / 3 / 3 }

  #hall { height: 15rem }
}

@media (width < 44rem) {
  .palace { padding-inline: 0.5rem }

  .masthead { min-height: 3.5rem; gap: 0.25rem }
  .masthead hgroup { display: grid; line-height: 1.15 }
  .masthead nav { gap: 0.15rem }
  .masthead nav button { width: 2.4rem; min-width: 0; padding: 0 }
  .wordy { display: none }

  h1 { font-size: 1.25rem; line-height: 1.15 }
  #court { font-size: 0.9rem }
}

/* On an upright phone, the throne stays in sight just above the chart. */
@media (width < 44rem) and (orientation: portrait), (width < 35rem) {
  .palace { max-width: 34rem }

  main { display: block }

  #hall { height: 10.5rem }

  #readout, #news {
    display: grid;
    align-content: center;
    min-height: 2.5rem;
    margin: 0;
    font-size: 0.9rem;
    line-height: 1.2;
  }

  #readout { min-height: 1.8rem; padding-block: 0.35rem }
}
