/* This keeps its height when it's empty, so that the sky doesn't jump as letters come and go. */
.express-aboard {
  grid-area: express;
  display: grid;
  align-items: center;
  height: 2.2rem;
  font-size: 0.8rem;
  font-variant-numeric: tabular-nums;
  line-height: 1.15;
  white-space: nowrap;
}

p { margin: 0; color: var(--faded-ink); text-align: center }
ol { display: flex; justify-content: center; gap: 0.25rem; margin: 0; padding: 0; list-style: none }

ol li {
  display: grid;
  justify-items: center;
  gap: 0 0.35rem;
  margin: 0;
  padding: 1px 0.4rem;
  border: 1px solid var(--ink);
  border-radius: 0.25rem;
  background: var(--express-gold);
}

ol li.urgent { border-color: var(--post-red); background: var(--post-red); color: white }
ol li.late { border-style: dashed; background: var(--paper); color: var(--faded-ink) }
b { display: flex; align-items: center; gap: 0.15rem }
b :global(svg) { width: 1em; height: 1em }
.routes :global(svg), ol li:not(.urgent) :global(svg) { fill: currentColor }

.routes {
  display: grid;
  justify-items: center;
  margin-top: 0.5em;
  padding: 0.3em 0.5em;
  border-radius: 0.25rem;
  background: var(--express-gold);
  font-size: 0.9em;
  line-height: 1.3;
}

ul { display: flex; flex-wrap: wrap; justify-content: center; gap: 0 1.2em; margin: 0; padding: 0 }
ul li { margin: 0; list-style: none }

/* The countdowns follow the dock's layouts, which style.css lists. So 35rem, 72rem and the
   orientation below must agree with dock.css. */

/* Wide. The dock has no area for them, so they go beside the top bar's clock and score. Those end
   about 23rem from the left at their longest, and 26rem leaves room for a wider font. */
@media (width >= 72rem) {
  .express-aboard { grid-area: auto; position: absolute; top: 0.65rem; left: 26rem }
  p { display: none }
}

/* Sideways */
@media (35rem <= width < 72rem) and (orientation: landscape) {
  .express-aboard { height: 1.3rem; font-size: 0.75rem }
  ol li { grid-auto-flow: column }
}

/* Narrow */
@media (width < 35rem) {
  .express-aboard { height: 1.85rem; font-size: 0.75rem; line-height: 1.05 }
  ol li { padding-inline: 0.2rem }
}

/* Terse. A screen reader still has the words. */
@media (width < 28rem), (35rem <= width < 46rem) and (orientation: landscape) {
  .wordy { position: absolute; width: 1px; overflow: hidden; clip-path: inset(50%) }
}
