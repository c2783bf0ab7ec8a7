section.panel { gap: .45rem }
.line { display: flex; flex-wrap: wrap; align-items: center; gap: .25rem; margin-top: .25rem }
h3 { margin: 0 auto 0 0; color: var(--muted-foreground); font-size: .85rem; font-weight: 500 }

.line button { min-height: 1.8rem; padding: 0 .5rem; border-radius: 1rem; font-size: .8rem }
@media (width < 22.5rem) { .line button { padding: 0 .3rem; font-size: .72rem } }
.line button[aria-pressed="true"] { border-color: transparent; background: var(--foreground); color: var(--panel) }
