.top-bar {
  position: absolute;
  inset: 0.75rem 0.75rem auto;
  display: flex;
  justify-content: space-between;
  pointer-events: none;
}

.tally, .tools button {
  background: rgb(253 246 227 / 0.9);
  border: 0;
  border-radius: 2rem;
  box-shadow: 0 1px 4px rgb(20 30 60 / 0.2);
}

.tally {
  display: flex;
  align-items: center;
  gap: 0.4rem;
  margin: 0;
  padding: 0 0.9rem;
  font-weight: 600;
  font-variant-numeric: tabular-nums;
  white-space: nowrap;
}

.tally [role="timer"] { min-width: 5ch }
.tally progress { width: clamp(2rem, 9vw, 7rem); margin-right: 0.3rem }
.tools { display: flex; gap: 0.4rem; pointer-events: auto }
