@import "stet/look";

/* The layouts. Each size query names the one that it's for, and CSS can't share a condition, so
   those with the same name have to agree. Sizes are the window's, in rem. A later row in a group
   adds to the earlier ones, where both apply.

   The dock, in dock.css, and its countdowns, in express.css
     wide       72 or wider                   three columns, with the countdowns beside the clock
     sideways   35 to 72 wide, landscape      the gauge, the button and the pouches in one row
     stacked    any other window              one column
     narrow     under 35 wide                 smaller countdowns
     squeezed   narrow, and under 34 high     the button beside the pouches
     low        not wide, and under 34 high   smaller instruments
     terse      under 28 wide, or sideways    no "due" or "left" in a countdown
                and under 46 wide

   The top bar, in top_bar.css
     slim       under 28 wide                 the daylight under the clock

   The welcome and pause cards, below
     upright    under 48 wide, portrait       across the window
     short      under 38 high                 smaller type, just under the top bar
     cramped    short and under 35 wide, or   the welcome across the window
                under 20 high and 48 wide

   The toasts, below
     low sky    under 38 high, or portrait    smaller, and close under the top bar
                and under 44 high
     least sky  under 20 high, or under 24    over the top bar
                unless it's 35 to 72 wide

   The postcard's map, in postcard.css
     two panels to a row under 56 wide, and one under 36, in place of three */

@palette { color: #b8402f; gray: warm }

:root {
  --font-heading: Georgia, "Iowan Old Style", "Liberation Serif", serif;
  --paper-channels: 253 246 227;
  --paper: rgb(var(--paper-channels));
  --paper-edge: #e4d7b8;
  --ink: #2b2838;
  --faded-ink: #675f58;
  --post-red: #b8402f;
  --post-blue: #2f5590;
  --express-gold: #ffd84d;

  /* The map paints with the same scale, in paint/color.stet. */
  --warmth-scale: linear-gradient(to right, #24358c, #3f8fd6 45%, #f0b429 62%, #e8622a 80%, #a8122e);
}

h2, h3 { font-family: var(--font-heading) }
dialog { background: var(--paper) }

main {
  --background: var(--paper);
  position: relative;
  height: 100dvh;
  overflow: hidden;
  color: var(--ink);
}

/* All of the field is the button, so nothing in it may scroll, zoom or be selected. */
.field {
  display: grid;
  /* In a lower sky, the villages' signs would cover each other and lose their envelopes. */
  grid-template: minmax(180px, 1fr) auto / minmax(0, 1fr);
  height: 100%;
  cursor: pointer;
  touch-action: none;
  user-select: none;
  -webkit-user-select: none;
  -webkit-touch-callout: none;
  -webkit-tap-highlight-color: transparent;
}

#sky { display: block; width: 100%; height: 100% }

/* A toast mustn't swallow a press that's meant for the anchor. */
.toasts, .toast { pointer-events: none }
.toast { background: var(--paper) }
.toast button { display: none }

/* A delivery's toast has to end above the balloon and the waiting letters, so it moves up as the sky
   gets lower. */
.toasts {
  --toasts-inset: 3.5rem auto auto 0.75rem;

  /* Low sky */
  @media (height < 38rem), (height < 44rem) and (orientation: portrait) {
    --toasts-inset: 2.5rem auto auto 0.25rem;
    width: min(25rem, 100vw - 0.5rem);
    max-width: none;

    .toast { padding: 0.2rem 0.5rem; font-size: 0.75rem; line-height: 1.2 }
  }

  /* Least sky. A sideways dock, from 35rem to 72rem wide, leaves more of it than the others. */
  @media (height < 20rem), (height < 24rem) and (not (35rem <= width < 72rem)) {
    --toasts-inset: 0 auto auto 0.25rem;
  }
}

/* Stet puts its own messages here, such as "Something went wrong." They would otherwise be at the
   foot of the window, on the anchor's button. */
#notices { inset: 3.5rem 1rem auto; pointer-events: none }
#notices button { pointer-events: auto }
body:has(> #notices > p) { padding-bottom: 0 }

.airmail {
  border: 7px solid transparent;
  border-radius: 6px;
  background:
    linear-gradient(var(--paper) 0 0) padding-box,
    repeating-linear-gradient(
      135deg,
      var(--post-red) 0 14px, var(--paper) 0 24px, var(--post-blue) 0 38px, var(--paper) 0 48px
    ) border-box;
  box-shadow: 0 10px 36px rgb(20 20 50 / 0.35);
}

/* The welcome or the pause card. Where there's room it stands downwind of the balloon, so that it
   doesn't hide it. */
.sky-card {
  position: absolute;
  top: max(4rem, 13%);
  left: 50%;
  width: min(27rem, 48%);
  padding: 1.2rem 1.5rem;
  rotate: -1.2deg;
  font-size: 1rem;
  text-align: center;
  pointer-events: none;
}

.sky-card :is(h1, h2) { margin: 0; font-size: 2.3rem; font-style: italic; line-height: 1.1 }
.sky-card p { margin: 0.7em 0 0; font-size: inherit }
.sky-card button { margin-top: 1rem; pointer-events: auto }
.sky-card hgroup { display: flex; flex-wrap: wrap; align-items: baseline; justify-content: center; gap: 0 0.8em }
.sky-card .day-number { margin-top: 0; color: var(--faded-ink); font-family: var(--font-heading) }
.sky-card .prompt { color: var(--post-red) }

/* The welcome has more to say, and spreads out so as to end above the next village. */
.welcome { top: max(3.6rem, 7%); left: 45%; width: min(44rem, 54%); padding: 0.6rem 0.8rem }

/* Upright */
@media (width < 48rem) and (orientation: portrait) {
  .sky-card { left: 1rem; width: calc(100% - 2rem); padding: 0.8rem; font-size: 0.9rem }
  .sky-card :is(h1, h2) { font-size: 1.9rem }
}

/* Short */
@media (height < 38rem) {
  .sky-card { top: 3.4rem; padding: 0.5rem 0.8rem; font-size: 0.8rem }
  .sky-card :is(h1, h2) { font-size: 1.5rem }
  .sky-card p { margin-top: 0.3rem; line-height: 1.3 }
}

/* Cramped */
@media (height < 38rem) and (width < 35rem), (height < 20rem) and (width < 48rem) {
  .welcome { left: 0.5rem; width: calc(100% - 1rem) }
}

/* Forced colors remove gradients, which would leave a card with no paper. */
@media (forced-colors: active) {
  .airmail { background: Canvas }
}
