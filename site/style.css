@import "stet/look";

@palette { color: #f2b45a }

:root {
  --night: #11172b;
  --raised: #1c2542;
  --edge: #2f3a60;
  --cream: #f6ecd6;
  --dim: #aab2cf;
  --lamp: #ffcd78;
  --font-heading: "Iowan Old Style", "Palatino Linotype", Palatino, Georgia, "Liberation Serif", serif;
  --radius: 10px;
}

body { margin: 0; background: var(--night) }

/* The map is as large as the window allows, with the panel beside it or, on a phone, below it. */
.inn {
  --panel: 22rem;
  --map: min(100vw - var(--panel) - 3rem, (100dvh - 2rem) * 1.2);
  display: grid;
  grid-template-columns: var(--map) var(--panel);
  justify-content: center;
  align-content: center;
  gap: 1rem;
  min-height: 100dvh;
  max-width: none;
  padding: 1rem;
  background: var(--night);
  color: var(--cream);
}

.stage { position: relative; aspect-ratio: 6 / 5; align-self: center; user-select: none }
.stage canvas { position: absolute; inset: 0; width: 100%; height: 100%; border-radius: 14px }

aside { display: flex; flex-direction: column; gap: 0.75rem; height: calc(100dvh - 2rem); overflow-y: auto }

@media (max-aspect-ratio: 1 / 1), (max-width: 620px) {
  .inn { grid-template-columns: minmax(0, 1fr); align-content: start; gap: 0; padding: 0 }
  .stage canvas { border-radius: 0 }
  aside { height: auto; padding: 0.75rem; overflow: visible }
}
