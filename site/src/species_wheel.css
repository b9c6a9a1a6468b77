figure { display: grid; gap: 0.3rem; margin: 0 }
.legend { justify-content: center }
.grown, .extended { --kind: var(--added) }
.stray { --kind: var(--muted-foreground) }
.dot { fill: var(--kind); stroke: var(--card) }
.dot.waiting { fill: var(--card); stroke: var(--kind); stroke-width: 1.5 }
.dots li::before { width: 0.6rem; height: 0.6rem; border: 1.5px solid var(--kind); border-radius: 50% }
.dots .waiting::before { background: none }
.days-seen { grid-column: 1 / -1; border: 0 }
.days-seen ul { columns: 20rem; margin: 0.3rem 0 0; padding: 0; list-style: none }
