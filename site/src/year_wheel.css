.year-wheel { display: block; width: 100%; max-width: 23rem; margin-inline: auto }
.face { fill: var(--card); stroke: var(--border) }
.month { stroke: var(--border) }
.arc { fill: none; stroke: var(--kind) }
.marked { --kind: var(--foreground); opacity: 0.4; pointer-events: none }
text { fill: var(--muted-foreground); font-size: 12px; text-anchor: middle; dominant-baseline: central }
.figure { fill: var(--foreground); font: bold 34px var(--font-heading) }
