section.panel { gap: .6rem; padding-bottom: .6rem }
.map { position: relative; overflow: hidden; border-radius: 10px }

/* A pin's dot is centered on its lot, and its name hangs below. */
.pin { position: absolute; display: flex; flex-direction: column; align-items: center; gap: 1px; min-width: 2.75rem; margin: 0; border-radius: 8px; translate: -50% -.8rem }
.dot { display: grid; place-items: center; width: 1.6rem; height: 1.6rem; border: 2px solid #fff; border-radius: 50%; background: var(--tone); box-shadow: 0 1px 3px #0006; color: var(--on-tone); transition: scale .15s }
.dot :global(svg) { width: .9rem; height: .9rem; stroke-width: 3.2 }
.name { z-index: 0; padding: 0 .35rem; border-radius: 5px; background: var(--panel); font-size: .72rem; font-weight: 600; line-height: 1.1rem; white-space: nowrap }
.pin:hover .dot { scale: 1.15 }
.pin:has(:checked) .dot { box-shadow: 0 0 0 3px var(--foreground); scale: 1.15 }
.pin:has(:checked) .name { background: var(--foreground); color: var(--panel) }

.route, .goal { fill: none; stroke: var(--foreground); stroke-linecap: round }
.route { stroke-width: 11; stroke-dasharray: 0 22 }
.goal { fill: #fff9; stroke-width: 5 }

.key { display: flex; justify-content: center; gap: 1rem; margin: 0; color: var(--muted-foreground); font-size: .75rem }
.key span::before { content: ""; display: inline-block; width: .6rem; height: .6rem; margin-right: .3rem; border-radius: 50%; background: var(--tone) }
