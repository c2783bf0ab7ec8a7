.banner { background: color-mix(in srgb, var(--primary) 16%, var(--panel)) }
