.chart { padding: 2.25rem 2rem 1.25rem; border-radius: var(--radius); background: var(--muted) }
svg { display: block; width: 100%; height: 10rem; overflow: visible }
line { stroke: var(--crew); stroke-width: 2.5; stroke-linecap: round }
circle { fill: var(--crew) }
text { fill: var(--foreground); stroke: var(--muted); stroke-width: 4; paint-order: stroke; font-size: .75rem; font-weight: 600; text-anchor: middle }
