.calendar { width: min(54rem, 100vw - 1rem); max-width: none }
header { display: flex; flex-wrap: nowrap; align-items: start; justify-content: space-between; gap: 1rem; margin-bottom: .75rem }
header h2 { font-size: 1.2rem }
header p { margin: 0; color: var(--muted-foreground) }
.date { white-space: nowrap }
.effect { white-space: normal }

b::before { content: ""; display: inline-block; width: .65rem; height: .65rem; margin-right: .45rem; border-radius: 2px; background: var(--kind) }
.game { --kind: #7c4dcc }
.holiday { --kind: #2a9d5c }
.closure { --kind: #ff8f1f }
