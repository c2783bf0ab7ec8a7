.banner { outline: none; background: var(--tone); color: var(--on-tone) }
.banner b { font-size: 1.3rem; font-variant-numeric: tabular-nums }
.banner button { background: var(--on-tone); color: var(--tone) }
.next-move { font-weight: 700 }
