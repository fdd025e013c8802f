.evening {
  position: absolute;
  inset: 0;
  display: grid;
  grid-template-columns: minmax(0, 68rem);
  justify-content: center;
  padding: clamp(0.5rem, 3vw, 2rem);
  overflow-y: auto;
  outline: 0;
  background: rgb(36 24 70 / 0.3);
}

.postcard { margin-block: auto; padding: clamp(0.75rem, 2.4vw, 1.75rem) }

@media (prefers-reduced-motion: no-preference) {
  .postcard { animation: arrive 1.4s cubic-bezier(0.2, 0.8, 0.2, 1) }
}

@keyframes arrive {
  from, 35% { translate: 0 100vh; rotate: 4deg }
}

header { display: flex; align-items: center; justify-content: space-between; gap: 1rem }

h1 {
  margin: 0.15rem 0;
  font-size: clamp(1.5rem, 4vw, 2.4rem);
  font-style: italic;
  line-height: 1.15;
}

hgroup p, .best { margin: 0; color: var(--faded-ink) }
hgroup .points { color: var(--post-red); font: bold 1.35rem var(--font-heading) }

.stamp {
  display: grid;
  flex: none;
  place-content: center;
  width: 6.4rem;
  height: 6.4rem;
  margin: 0;
  border: 5px double;
  border-radius: 50%;
  rotate: 9deg;
  color: var(--post-red);
  font-family: var(--font-heading);
  line-height: 1.2;
  text-align: center;
}

.stamp b { font-size: 1.35rem }

figure { margin: 0 0 1.25rem }
.panels { display: grid; grid-template-columns: repeat(3, 1fr); width: round(down, 100%, 3px) }
canvas { display: block; width: 100%; min-width: 0; aspect-ratio: 1400 / 640; contain: size }

figcaption {
  display: flex;
  flex-wrap: wrap;
  gap: 0.3rem 1.75rem;
  margin-top: 0.6rem;
  color: var(--faded-ink);
}

figcaption > span { display: flex; align-items: center; gap: 0.4rem }
.warmth-key { width: 8rem; height: 0.4rem; border-radius: 0.2rem; background: var(--warmth-scale) }
.bolt { display: flex; padding: 0 0.3rem; background: var(--express-gold); color: var(--ink) }
.bolt :global(svg) { fill: currentColor }
.cross { color: var(--post-red) }

/* Two panels */
@media (width < 56rem) {
  .panels { grid-template-columns: 1fr 1fr; width: round(down, 100%, 2px) }
  .unvisited { display: none }
}

/* One panel */
@media (width < 36rem) {
  .panels { grid-template-columns: 1fr }
}

/* The map is painted in its own colors whatever the theme, so it keeps its paper and its key. */
@media (forced-colors: active) {
  .panels, .warmth-key, .bolt { forced-color-adjust: none }
  .panels { background: var(--paper) }
  .warmth-key { outline: 1px solid CanvasText }
}
