.banner { outline: none; background: var(--tone); color: var(--on-tone) }
.banner b { font-size: 1.3rem; font-variant-numeric: tabular-nums }
.banner button { background: var(--on-tone); color: var(--tone) }
.next-move { font-weight: 700 }

/* It has a row to itself, well clear of "I've left", which can't be undone. */
.moved { flex-basis: 100%; margin-block: .75rem .25rem }
.moved button { width: 100%; min-height: 3.25rem; font-size: 1.05rem; font-weight: 700; line-height: 1.2; white-space: normal }
.wait { font-weight: 600 }

@media (width >= 46rem) {
  .moved { margin-top: .25rem }
  .moved button { width: 21rem }
}
