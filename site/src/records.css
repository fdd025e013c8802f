h2 { margin: 1.75rem 0 0.6rem; font-size: 1.4rem; font-style: italic }
h3 { margin: 0 0 0.4rem; font-size: 1.05rem; font-style: italic }

.pigeonholes {
  display: grid;
  grid-template-columns: repeat(auto-fit, minmax(9rem, 1fr));
  gap: 0.9rem 0.7rem;
}

ul { display: grid; gap: 0.4rem; margin: 0; padding: 0; list-style: none }

li {
  margin: 0;
  padding: 0.4rem 0.55rem;
  border: 1px solid var(--paper-edge);
  border-radius: 0.25rem;
  background: white;
  color: var(--ink);
  line-height: 1.3;
}

li.undelivered { border: 1px dashed #b5a888; background: none; color: var(--faded-ink) }
small { display: block; color: var(--faded-ink) }
li.on-time { border-color: var(--ink); background: var(--express-gold) }
li.on-time small { color: var(--ink) }
.express { color: var(--ink); font-weight: 600 }
.express :global(svg) { width: 1em; height: 1em; margin-right: 0.15rem; fill: currentColor }
