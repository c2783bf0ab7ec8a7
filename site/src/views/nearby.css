section.panel { flex: 1; gap: .5rem }
ul { display: grid; gap: .35rem; margin: 0; padding: 0; list-style: none }
ul:not(:last-child) { margin-bottom: .3rem }
li, .nowhere { margin: 0 }
.nowhere { color: var(--muted-foreground) }
.caution { margin: auto 0 0; color: var(--muted-foreground); font-size: .78rem }

.offer { display: flex; align-items: center; gap: .5rem; width: 100%; padding: .4rem .5rem .4rem .75rem; border-radius: 10px; background: var(--paper); text-align: start }
.offer:hover { background: color-mix(in srgb, var(--primary) 14%, var(--paper)) }
.place { display: grid; flex: 1; line-height: 1.3 }
.price { padding: .1rem .55rem; border-radius: 1rem; background: var(--tone); color: #fff; font-size: .85rem; font-weight: 700 }
