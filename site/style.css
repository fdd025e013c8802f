@import "stet/look";

@palette { color: #b8402f; gray: warm }

:root {
  --font-heading: Georgia, "Iowan Old Style", "Liberation Serif", serif;
  --paper: #fdf6e3;
  --paper-edge: #e4d7b8;
  --ink: #2b2838;
  --faded-ink: #675f58;
  --post-red: #b8402f;
  --post-blue: #2f5590;
  --express-gold: #ffd84d;

  /* The map paints with the same scale, in paint/color.stet. */
  --warmth-scale: linear-gradient(to right, #24358c, #3f8fd6 45%, #f0b429 62%, #e8622a 80%, #a8122e);
}

h2, h3 { font-family: var(--font-heading) }
dialog { background: var(--paper) }

main {
  --background: var(--paper);
  position: relative;
  height: 100dvh;
  overflow: hidden;
  color: var(--ink);
}

/* All of the field is the button, so nothing in it may scroll, zoom or be selected. */
.field {
  display: grid;
  /* In a lower sky, the villages' signs would cover each other and lose their envelopes. */
  grid-template: minmax(180px, 1fr) auto / minmax(0, 1fr);
  height: 100%;
  cursor: pointer;
  touch-action: none;
  user-select: none;
  -webkit-user-select: none;
  -webkit-touch-callout: none;
  -webkit-tap-highlight-color: transparent;
}

#sky { display: block; width: 100%; height: 100% }

/* A toast mustn't swallow a press that's meant for the anchor. */
.toasts { --toasts-inset: 3.5rem auto auto 0.75rem }
.toasts, .toast { pointer-events: none }
.toast { background: var(--paper) }
.toast button { display: none }

/* Stet's own notices would be at the foot of the window, on the anchor's button. */
#notices { inset: 3.5rem 1rem auto; pointer-events: none }
#notices button { pointer-events: auto }
body:has(> #notices > p) { padding-bottom: 0 }

.airmail {
  border: 7px solid transparent;
  border-radius: 6px;
  background:
    linear-gradient(var(--paper) 0 0) padding-box,
    repeating-linear-gradient(
      135deg,
      var(--post-red) 0 14px, var(--paper) 0 24px, var(--post-blue) 0 38px, var(--paper) 0 48px
    ) border-box;
  box-shadow: 0 10px 36px rgb(20 20 50 / 0.35);
}

/* On a wide screen this stands downwind of the balloon, so that it doesn't hide it. */
.notice {
  position: absolute;
  top: max(4rem, 13%);
  left: 50%;
  width: min(27rem, 48%);
  padding: 1.2rem 1.5rem;
  rotate: -1.2deg;
  font-size: 1rem;
  text-align: center;
  pointer-events: none;
}

.notice :is(h1, h2) { margin: 0; font-size: 2.3rem; font-style: italic; line-height: 1.1 }
.notice p { margin: 0.7em 0 0; font-size: inherit }
.notice button { margin-top: 1rem; pointer-events: auto }
.notice hgroup { display: flex; flex-wrap: wrap; align-items: baseline; justify-content: center; gap: 0 0.8em }
.notice .day-number { margin-top: 0; color: var(--faded-ink); font-family: var(--font-heading) }
.notice .prompt { color: var(--post-red) }

/* The welcome has more to say, and spreads out so as to end above the next village. */
.welcome { top: max(3.6rem, 7%); left: 45%; width: min(44rem, 54%); padding: 0.6rem 0.8rem }

@media (width < 48rem) and (orientation: portrait) {
  .notice { left: 1rem; width: calc(100% - 2rem); padding: 0.8rem; font-size: 0.9rem }
  .notice :is(h1, h2) { font-size: 1.9rem }
}

@media (height < 38rem) {
  .notice { top: 3.4rem; padding: 0.5rem 0.8rem; font-size: 0.8rem }
  .notice :is(h1, h2) { font-size: 1.5rem }
  .notice p { margin-top: 0.3rem; line-height: 1.3 }
}

@media (height < 38rem) and (width < 35rem), (height < 20rem) and (width < 48rem) {
  .welcome { left: 0.5rem; width: calc(100% - 1rem) }
}

/* A delivery's toast has to end above the balloon and the waiting letters. In the lowest skies, it
   lies over the top bar. */
@media (height < 38rem), (height < 44rem) and (orientation: portrait) {
  .toasts { --toasts-inset: 2.5rem auto auto 0.25rem; width: min(25rem, 100vw - 0.5rem); max-width: none }
  .toast { padding: 0.2rem 0.5rem; font-size: 0.75rem; line-height: 1.2 }
}

@media (height < 20rem), (height < 24rem) and (not (35rem <= width < 72rem)) {
  .toasts { --toasts-inset: 0 auto auto 0.25rem }
}

/* Forced colors remove gradients, which would leave a card with no paper. */
@media (forced-colors: active) {
  .airmail { background: Canvas }
}
