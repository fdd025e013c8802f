h2 { outline: 0; font-size: 1.7rem; font-style: italic }
ul { display: grid; gap: 0.8rem; padding: 0; list-style: none }
li { display: grid; grid-template-columns: 1.75rem 1fr; margin: 0 }
li :global(svg) { margin-top: 0.15rem; color: var(--post-red) }
button { margin-top: 1rem }
