.top, main { max-width: 88rem; margin-inline: auto; padding: 1rem clamp(.6rem, 2vw, 1.25rem) }
.top { display: flex; flex-wrap: wrap; align-items: center; gap: .75rem; padding-bottom: 0 }
.top h1 { margin: 0; font-size: 1.35rem; line-height: 1.2 }
.top p { margin: 0; color: var(--muted-foreground); font-size: .85rem }
.top hgroup { flex: 1 0 auto }
.tools { display: flex; flex-wrap: wrap; gap: .4rem }
.tools > :global(button) { border: 1px solid var(--border); background: var(--panel) }

.logo {
  display: grid;
  flex: none;
  place-items: center;
  width: 2.6rem;
  height: 2.6rem;
  border-radius: 9px;
  background: #1d4f91;
  box-shadow: inset 0 0 0 2px #1d4f91, inset 0 0 0 4px #fff;
  color: #fff;
  font-size: 1.5rem;
  font-weight: 800;
}

main { display: grid; gap: 1rem; grid-template-columns: minmax(0, 1fr) }
.questions, .results, .outcome { display: flex; flex-direction: column; gap: 1rem; min-width: 0 }

@media (width >= 46rem) {
  main { grid-template-columns: 23rem minmax(0, 1fr) }
}

/* With two columns, the answer goes above the pole so that it's on the first screen. */
@media (46rem <= width < 72rem) {
  .outcome { order: -1 }
}

@media (width >= 72rem) {
  .results { display: grid; grid-template: 1fr auto / minmax(0, 1.1fr) minmax(0, 1fr) }
}
