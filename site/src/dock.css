/* style.css lists the layouts. The wide one comes first, and needs no query. */
.dock {
  display: grid;
  grid-template:
    "gauge advice mailbag" auto
    "gauge anchor mailbag" auto
    / minmax(17rem, 1fr) minmax(0, 31rem) 1fr;
  align-items: center;
  gap: 0.35rem 1rem;
  padding: 0.5rem 1.5rem 0.9rem;
  background: var(--paper);
}

p { margin: 0 }

.advice {
  grid-area: advice;
  display: grid;
  place-items: center;
  height: 1.6rem;
  font: italic 1.1rem / 1.1 var(--font-heading);
  text-align: center;
}

.advice.urgent { color: var(--post-red); font-weight: bold }

.anchor {
  grid-area: anchor;
  justify-self: center;
  width: 16rem;
  height: 3rem;
  padding: 0 0.6rem;
  border: 0;
  border-radius: 2rem;
  background: var(--post-red);
  box-shadow: 0 4px 0 #7d2a1e;
  color: white;
  font-size: 1.1rem;
  line-height: 1.1;
  white-space: normal;
  touch-action: none;
}

.anchor[aria-pressed="true"] { background: var(--post-blue); box-shadow: none; translate: 0 4px }

.gauge { grid-area: gauge; max-width: 19rem; padding-bottom: 1rem }

.gauge p {
  display: flex;
  justify-content: space-between;
  gap: 0.4rem;
  font-weight: 600;
  white-space: nowrap;
}

.sunshine { display: flex; align-items: center; gap: 0.35rem; color: var(--post-blue) }
.sunlit .sunshine { color: #a85a00 }
.warmth { font-variant-numeric: tabular-nums }

.scale {
  position: relative;
  height: 0.9rem;
  margin-top: 0.35rem;
  border-radius: 0.3rem;
  background: var(--warmth-scale);
}

.unfilled {
  position: absolute;
  inset: 0 0 0 auto;
  border-radius: 0 0.3rem 0.3rem 0;
  background: var(--paper-edge);
}

.float-mark {
  --mark-height: 1.2rem;
  position: absolute;
  top: -0.15rem;
  padding-top: 1.15rem;
  translate: -50%;
  background: linear-gradient(var(--ink) 0 0) top / 2px var(--mark-height) no-repeat;
  color: var(--faded-ink);
  font-size: 0.75rem;
}

.mailbag { grid-area: mailbag; justify-self: end }
.mailbag p { margin-bottom: 0.35rem; font-weight: 600 }
ul { display: flex; gap: 0.4rem; margin: 0; padding: 0; list-style: none }

li {
  position: relative;
  display: grid;
  place-items: center;
  width: 2.8rem;
  height: 2rem;
  margin: 0;
  border: 1px dashed;
  border-radius: 0.25rem;
}

li.filled { background: currentColor }
li.filled span { color: white }
li.next { outline: 2px solid var(--ink); outline-offset: 1px }

/* A dot marks a village that still has letters to collect. */
li.waiting::after {
  content: "";
  position: absolute;
  bottom: -0.7rem;
  width: 0.35rem;
  height: 0.35rem;
  border-radius: 50%;
  background: currentColor;
}

/* Stacked. express.css counts on every layout but the wide one having an "express" area. */
@media (width < 72rem) and (orientation: portrait), (width < 35rem) {
  .dock {
    grid-template: "advice" "express" "gauge" "mailbag" "anchor" / minmax(0, 1fr);
    padding-inline: 1rem;
  }

  .advice { height: 2.4rem }
  .gauge { max-width: none }
  .mailbag { justify-self: center; max-width: 100%; margin: 0.2rem 0 0.8rem }
  .mailbag p { display: none }
  .anchor { width: 100% }
}

/* Sideways, as on a phone on its side. express.css has this condition too, and they must agree. */
@media (35rem <= width < 72rem) and (orientation: landscape) {
  .dock {
    grid-template:
      "advice advice advice" "express express express" "gauge anchor mailbag"
      / minmax(15rem, 1fr) auto 1fr;
    column-gap: 0.5rem;
    padding: 0 clamp(0.25rem, 8vw - 2.6rem, 1rem) 0.2rem;
  }

  .advice { height: 1.3rem; font-size: 1rem }
  .gauge { font-size: 0.8rem }
  .anchor { width: min(10.5rem, 18vw); height: 2.5rem; font-size: 0.95rem }
  .mailbag p { display: none }
  ul { gap: 0.25rem }
  li { width: min(2.1rem, 5.2vw) }
}

/* Squeezed, as on a small phone or half of a large one. */
@media (width < 35rem) and (height < 34rem) {
  .dock {
    grid-template:
      "advice advice" "express express" "gauge gauge" "mailbag anchor"
      / minmax(0, 1fr) auto;
    column-gap: 0.5rem;
    padding: 0 0.5rem 0.25rem;
  }

  .advice { height: 1.9rem; font-size: 0.85rem }
  .mailbag { justify-self: start; margin: 0 0 0.4rem }
  .anchor { width: max(6.25rem, 30vw) }
}

/* Low */
@media (width < 72rem) and (height < 34rem) {
  .dock { row-gap: clamp(0rem, 4vh - 0.8rem, 0.35rem) }
  .gauge { padding-bottom: 0.8rem; font-size: 0.8rem }
  .gauge p { line-height: 1.25 }
  .scale { height: 0.6rem; margin-top: 0.15rem }
  .float-mark { --mark-height: 0.85rem; padding-top: 0.75rem; line-height: 1 }
  .anchor { height: 2.1rem; font-size: 0.85rem }
  ul { gap: 0.25rem }
  li { height: 1.6rem; font-size: 0.8rem }
  li.waiting::after { bottom: -0.6rem }
}

/* Forced colors repaint every background that isn't one of the theme's own colors. */
@media (forced-colors: active) {
  .anchor { border: 1px solid }
  .scale { outline: 1px solid; background: CanvasText }
  .unfilled { background: Canvas }

  /* The mark has a margin of paper, so that it shows on the bar's full part too. */
  .float-mark {
    forced-color-adjust: none;
    background-image: linear-gradient(to right, Canvas 2px, CanvasText 0 4px, Canvas 0);
    background-size: 6px var(--mark-height);
    color: CanvasText;
  }

  li.filled { border-style: solid }
  li.waiting::after { background: CanvasText }
}
