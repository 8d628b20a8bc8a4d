@import "stet/look";

@palette { color: #f2b45a }

:root {
  --night: #11172b;
  --raised: #1c2542;
  --edge: #2f3a60;
  --cream: #f6ecd6;
  --dim: #aab2cf;
  --lamp: #ffcd78;
  --good: #8dffb0;
  --bad: #ff8da0;
  --font-heading: "Iowan Old Style", "Palatino Linotype", Palatino, Georgia, "Liberation Serif", serif;
  --radius: 10px;
  --pinned: 2.75rem;
}

body { margin: 0; background: var(--night) }

/* The map is as large as the window allows, with the panel beside it or, on a phone, below it. */
.inn {
  --panel: min(22rem, 46vw);
  --strip: 1.25rem;
  --map: min(100vw - var(--panel) - 3rem, (100dvh - 2rem - var(--strip)) * 1.2);
  display: grid;
  grid-template-columns: var(--map) var(--panel);
  justify-content: center;
  align-content: center;
  gap: 1rem;
  min-height: 100dvh;
  max-width: none;
  padding: 1rem;
  background: var(--night);
  color: var(--cream);
}

.stage { position: relative; aspect-ratio: 6 / 5; align-self: center; margin-bottom: var(--strip); user-select: none }
.stage canvas { position: absolute; inset: 0; width: 100%; height: 100%; border-radius: 14px }

/* A caption would hide things on the map, so a strip is kept for it below, even when there's none.
   With the page's padding, that has room for two lines. The ribbon drawing needs no strip. */
.caption {
  position: absolute;
  inset: 100% 0 auto;
  display: grid;
  place-content: center;
  min-height: calc(var(--strip) + 0.9rem);
  margin: 0;
  line-height: 1.2;
  text-align: center;
  text-wrap: balance;
}
.inn:has(#ribbons) { --strip: 0rem }

.start {
  position: absolute;
  left: 50%;
  bottom: 9%;
  translate: -50%;
  height: auto;
  padding: 0.55em 1.5em;
  border-radius: 2em;
  font: 600 clamp(1.1rem, 2vw, 1.5rem) var(--font-heading);
  box-shadow: 0 0 2.5rem rgb(255 196 110 / 0.5);
}
#sky.playing { touch-action: none }
#sky.can-grab { cursor: grab }
#sky.dragging { cursor: crosshair }

aside { display: flex; flex-direction: column; gap: 0.75rem; height: calc(100dvh - 2rem); overflow-y: auto; scrollbar-width: thin }

.welcome h1 { font-size: 2.5rem; line-height: 1.02; color: var(--lamp); margin: 0.75rem 0 }
.welcome p { color: var(--dim); margin: 0 }

.nights { display: grid; gap: 0.4rem; margin: 0; padding: 0; list-style: none }
.night {
  display: grid;
  grid-template-columns: 1.6rem 1fr auto;
  align-items: center;
  gap: 0.5rem;
  width: 100%;
  padding: 0.55rem 0.75rem;
  border: 1px solid var(--edge);
  border-radius: var(--radius);
  background: var(--raised);
  text-align: start;
}
.night:hover { border-color: var(--lamp) }
.night .numeral { font: 1.5rem var(--font-heading); color: var(--lamp) }
.night strong { font: 600 1.1rem var(--font-heading) }
.night small { display: block; color: var(--dim); font-size: 0.8rem }

.night .best { color: var(--lamp); white-space: nowrap }

.desk, .report { display: grid; gap: 0.5rem }
.desk h1, .report h1 { margin: 0; color: var(--lamp); outline: none }
.desk dl { display: flex; justify-content: space-between; margin: 0 }
.desk dt { color: var(--dim); font-size: 0.75rem }
.desk dd { margin: 0; font-variant-numeric: tabular-nums }
.controls { display: flex; flex-wrap: wrap; gap: 0.4rem }
.controls > button { flex: 1 1 auto; padding-inline: 0.6rem }
.controls > button:not(.primary, .ghost, [aria-pressed="true"]) { background: var(--edge) }
.controls > button:enabled:hover { filter: brightness(1.15) }
.controls > [aria-pressed="true"] { background: var(--lamp); color: var(--night) }

/* Pause stays in sight, on one row, and a card that's brought into view stops below it. */
.pinned {
  position: sticky;
  top: 0;
  z-index: 1;
  flex: none;
  flex-wrap: nowrap;
  align-items: center;
  height: var(--pinned);
  margin-block: -0.25rem;
  background: var(--night);
  container-type: inline-size;
}
@container (width < 18rem) {
  .pinned > button:not(.ghost) > svg { display: none }
}

.news { margin: 0; min-height: 1.4em; color: var(--dim); font: italic 0.95rem var(--font-heading) }
.good { color: var(--good) }
.bad { color: var(--bad) }

.mounts { display: grid; gap: 0.35rem; margin: 0; padding: 0; list-style: none; outline: none }
.mount {
  position: relative;
  display: grid;
  grid-template-columns: 1fr auto;
  align-items: baseline;
  padding: 0.35rem 0.6rem 0.5rem 3.4rem;
  border: 1px solid var(--edge);
  border-radius: var(--radius);
  background: var(--raised);
  font-size: 0.8rem;
  font-variant-numeric: tabular-nums;
}
.mount, .mount button { scroll-margin: calc(var(--pinned) + 0.1rem) 0 0.35rem }
/* Only the selected card has its mount's color round it. */
.mount:hover { border-color: #5a6694 }
.mount.selected { border-color: var(--kind); box-shadow: inset 0 0 0 2px var(--kind); background: #273256 }
.mount > .plain { position: static; text-align: start; color: var(--kind); font: 1rem var(--font-heading) }
.mount > .plain::after { content: ""; position: absolute; inset: 0; border-radius: var(--radius) }
.mount > .plain:focus-visible { outline: none }
.mount > .plain:focus-visible::after { outline: 2px solid var(--lamp); outline-offset: -1px }
.mount .portrait { position: absolute; left: 0.4rem; top: 0.75rem }
.portrait { width: 2.6rem; height: 2.6rem }
.strength:not(.bad) { color: var(--dim) }
.plan, .gauges { grid-column: 1 / -1; margin: 0 }

/* These run under the portrait too, so that six fingers fit across a small phone. */
.orders, .harm, .last-row { grid-column: 1 / -1; margin: 0.4rem 0 0 -2.9rem }
.harm { margin-block: 0.2rem -0.2rem; color: #ff9d4d; font-weight: 600 }
.last-row { display: flex; align-items: center; gap: 0.6rem }
.send-on { position: relative; margin-inline-start: auto; font-size: inherit }
.side-view + .send-on { flex: 0 0 4.6rem; white-space: normal }

/* A press between two buttons mustn't fall through to the card, which would drop a path. */
.orders { position: relative; display: grid; grid-template-columns: 1fr 1fr; gap: 0.35rem }
.orders > div { display: grid; grid-template-columns: repeat(3, minmax(0, 1fr)) }
.orders button {
  display: grid;
  place-content: center;
  height: 2.75rem;
  border-radius: 0;
  background: var(--night);
  font-size: 0.75rem;
  line-height: 1.2;
  text-align: center;
  touch-action: manipulation;
}
.orders button::before { content: attr(data-sign) / ""; height: 1.2em }
.orders button:first-child { border-radius: 6px 0 0 6px }
.orders button:last-child { border-radius: 0 6px 6px 0 }
.orders button:hover { background: var(--edge) }
.orders button[aria-pressed="true"] { background: var(--kind); color: var(--night) }

.gauges { display: grid; grid-template-columns: 1fr 1fr; gap: 0.75rem }
.gauge { color: var(--dim); font-size: 0.72rem; background: linear-gradient(var(--night) 0 0) bottom / 100% 4px no-repeat }
.gauge b { color: var(--cream) }
.gauge i { display: block; height: 4px; border-radius: 2px; background: #5a6694 }
.gauge.counts i { background: var(--good) }
.gauge.counts.near i { background: #ff9d4d }
.footnote { margin: 0; color: var(--dim); font-size: 0.75rem }

.rating { display: flex; align-items: center; gap: 1rem; margin: 0 }
.rating strong { font: 2.75rem/1.1 var(--font-heading) }
.rating small { display: block; color: var(--dim) }

.book-title { margin: 0.5rem 0 0; font: 600 1.15rem var(--font-heading); color: var(--dim) }
.book-title small { display: block; font: 0.78rem var(--font-sans); letter-spacing: 0 }
.book { margin: 0; padding: 0; list-style: none }
.book li {
  position: relative;
  display: grid;
  grid-template-columns: 1fr auto;
  align-items: baseline;
  margin: 0;
  padding: 0.5rem 0.5rem 0.5rem 3.4rem;
  border-top: 1px solid var(--edge);
}
.book li.picked { background: var(--raised); outline-offset: -2px }
.book .portrait { position: absolute; left: 0.3rem; top: 0.7rem }
.book strong { color: var(--kind); font: 600 1rem var(--font-heading) }
.book span.stars { color: var(--lamp) }
.book small { color: var(--dim) }
.book q { grid-column: 1 / -1; font: italic 0.98rem/1.3 var(--font-heading) }

.help { width: 38rem }
.help, .leaving { max-width: calc(100vw - 1.5rem); background: var(--raised); color: var(--cream) }
.help h2, .leaving h2 { color: var(--lamp); font: 600 1.6rem var(--font-heading); outline: none }
.help p { color: inherit }
.help b { color: var(--lamp) }
.leaving button:not(.primary) { background: var(--edge) }
.kinds { display: grid; grid-template-columns: repeat(3, 1fr); gap: 0.5rem; padding: 0; list-style: none }
.kinds li {
  display: grid;
  justify-items: center;
  align-content: start;
  margin: 0;
  padding: 0.5rem 0.25rem;
  border-radius: var(--radius);
  background: var(--night);
  font-size: 0.8rem;
  text-align: center;
}
.kinds .portrait { width: 4rem; height: 4rem }
.kinds strong { color: var(--kind); font: 600 1.05rem var(--font-heading) }

.side-view { flex: 0 1 15rem; min-width: 0; border-radius: 6px; background: var(--night) }
.side-view polyline { fill: none; stroke: var(--kind); stroke-width: 2; stroke-linecap: round }
.side-view circle { fill: var(--cream) }
.side-view text { fill: var(--dim); font-size: 9px }
.side-view .ground { stroke: #4f7d52; stroke-width: 6 }
.layers { filter: blur(2px) }
.layers .faint { fill: #6ebeff; opacity: 0.3 }
.layers .bumpy { fill: #ff9d4d; opacity: 0.55 }
.layers .too-rough { fill: #ff7088; opacity: 0.8 }

/* On an upright screen, the panel scrolls by itself below the map, so the map never moves.
   The map leaves it room for Pause and a whole card. */
@media (max-aspect-ratio: 1 / 1) {
  .inn { --strip: 2rem; grid-template: auto minmax(0, 1fr) / minmax(0, 1fr); height: 100dvh; gap: 0; padding: 0 }
  .stage { justify-self: center; width: min(100%, 72dvh, max((100dvh - 18.5rem) * 1.2, 50dvh) - var(--strip) * 1.2) }
  .stage canvas { border-radius: 0 }
  .caption { min-height: var(--strip); font-size: 0.75rem }
  aside { justify-self: center; width: min(100%, 72dvh); height: auto; padding: 0.75rem }
  .pinned { top: -0.75rem }
}
