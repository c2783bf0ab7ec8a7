section.panel { gap: .5rem }
ol { display: grid; gap: .35rem; margin: 0; padding: 0; list-style: none }
li, p { margin: 0 }
.lead { padding: .5rem .75rem; border-inline-start: 4px solid var(--tone); border-radius: 6px; background: color-mix(in srgb, var(--tone) 16%, var(--panel)); font-weight: 600 }
.caution { color: var(--muted-foreground); font-size: .78rem }

.part { display: grid; grid-template-columns: minmax(0, 1fr) auto auto; align-items: center; gap: .1rem .4rem; width: 100%; padding: .5rem .5rem .5rem .75rem; border-radius: 10px; background: var(--paper); line-height: 1.3; text-align: start }
.part:hover { background: color-mix(in srgb, var(--primary) 14%, var(--paper)) }
.part > :global(svg) { grid-area: 1 / 3 / 3 }
.cost { padding: .1rem .55rem; border-radius: 1rem; background: var(--tone); color: var(--on-tone); font-size: .85rem; font-weight: 700 }
.during { grid-column: 1 / 3; font-size: .9rem }
.during span { display: inline-block }

.total { display: flex; align-items: baseline; justify-content: space-between; gap: .5rem; padding-inline: .75rem 2rem }
.total b { font-size: 1.15rem }
