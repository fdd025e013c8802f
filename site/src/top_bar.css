.top-bar {
  position: absolute;
  inset: 0.75rem 0.75rem auto;
  display: flex;
  justify-content: space-between;
  pointer-events: none;
}

.tally, .tools button {
  background: rgb(var(--paper-channels) / 0.9);
  border: 0;
  border-radius: 2rem;
  box-shadow: 0 1px 4px rgb(20 30 60 / 0.2);
}

/* In a wide window, express.css puts the countdowns just past the end of this. */
.tally {
  display: flex;
  align-items: center;
  gap: 0.4rem;
  margin: 0;
  padding: 0 0.9rem;
  font-weight: 600;
  font-variant-numeric: tabular-nums;
  white-space: nowrap;
}

.tally [role="timer"] { min-width: 5ch }
.tally progress { width: clamp(2rem, 9vw, 7rem); margin-right: 0.3rem }
.tools { display: flex; gap: 0.4rem; pointer-events: auto }
.points { margin-left: 0.2rem; color: var(--post-red) }

/* Slim. On a phone, the daylight goes under the clock to make room for the points. */
@media (width < 28rem) {
  .top-bar { inset-inline: 0.3rem }
  .tools { gap: 0.2rem }
  .tally { position: relative; gap: 0.2rem; padding: 0 0.6rem; font-size: 0.75rem }
  .tally progress { position: absolute; bottom: 0.3rem; width: 4.5ch; height: 0.2rem }
}

@media (forced-colors: active) {
  .tally, .tools button { background: Canvas }
  progress { appearance: none; outline: 1px solid CanvasText; background: Canvas }
  progress::-webkit-progress-bar { background: Canvas }
  progress::-webkit-progress-value { background: CanvasText }
  progress::-moz-progress-bar { background: CanvasText }
}
