.headline { font-size: 2.75rem; font-weight: 650; line-height: 1.15; letter-spacing: -.02em }
.paying { color: var(--muted-foreground); overflow-wrap: anywhere }
.paying strong { color: var(--foreground) }
.deadline { margin-top: .5rem; font-weight: 500 }

.bar { display: block; width: 100%; height: 16px; margin-top: .25rem }
.track { fill: var(--border) }
.fill { fill: var(--primary); transition: width .2s }
.crossed .fill { fill: var(--destructive) }
.tick { fill: var(--foreground) }

.reasons { display: grid; gap: .375rem; padding: .625rem .75rem; border-radius: var(--radius); background: color-mix(in srgb, currentColor 9%, transparent); font-weight: 500; overflow-wrap: anywhere }
