section.panel { gap: .6rem }
.hours { display: grid; grid-template-columns: 1fr 1fr; gap: .4rem }
.hours label { color: var(--muted-foreground); font-size: .85rem; font-weight: 500 }
select { width: 100%; min-width: 0; color: var(--foreground) }
.meaning { margin: 0; color: var(--muted-foreground); font-size: .78rem }
