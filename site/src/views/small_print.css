details.panel { display: block; grid-column: 1 / -1; margin: 0; padding-block: .2rem; font-size: .85rem }
summary { font-weight: 600 }
ol { margin: .5rem 0; padding-left: 1.25rem }
p { margin: 0 0 .75rem; color: var(--muted-foreground) }
