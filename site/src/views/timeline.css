section.panel { grid-column: 1 / -1; gap: .25rem }
.chart { display: grid; grid-template-columns: auto minmax(0, 1fr); align-items: center; gap: .25rem 1rem; padding-right: .5rem }
.title { font-size: .82rem }
.title.bold { font-weight: 700 }

.axis { position: relative; grid-column: -2; height: 1.4rem; color: var(--muted-foreground); font-size: .72rem }
.axis span { position: absolute; bottom: 0; padding-bottom: .35rem; white-space: nowrap; translate: -50% }
.axis span::after { content: ""; position: absolute; bottom: -.15rem; left: 50%; height: .4rem; border-left: 1px solid }
.axis .midnight { color: var(--foreground); font-weight: 700 }

.track { position: relative; height: 1.3rem; border-radius: 4px; background: var(--paper) }
.track.bold { height: 1.9rem; margin-bottom: .15rem; font-weight: 700 }

/* A bar of a single minute is still wide enough to see. */
.bar { position: absolute; inset-block: 0; display: grid; place-items: center; min-width: 3px; border-radius: 4px; color: #fff; font-size: .72rem; container-type: inline-size; print-color-adjust: exact }
.bar:focus-visible { z-index: 2 }
.bar span { white-space: nowrap }
@container (width < 4.2rem) { .bar span { display: none } }

.idle { color: var(--muted-foreground) }
.allows { background: #14733f }
.charges { background: #1d5fb8 }
.counts { background: #fbbf24; color: #221a02 }
.lifted { background: light-dark(#cfe6d6, #26402f); color: var(--foreground) }
.forbids { z-index: 1; background: repeating-linear-gradient(135deg, #b8232a 0 6px, #a01c23 6px 12px) }

.key { display: flex; flex-wrap: wrap; gap: .1rem .8rem; color: var(--muted-foreground); font-size: .72rem }
.swatch { display: inline-block; width: .65rem; height: .65rem; margin-right: .3rem; border-radius: 2px }
header { display: flex; flex-wrap: wrap; align-items: center; justify-content: space-between; gap: .25rem 1rem }

@media (width < 34rem) {
  .chart { grid-template-columns: minmax(0, 1fr); gap: .1rem; padding-inline: .5rem }
  .title { margin-top: .25rem }
}
