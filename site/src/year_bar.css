.year-bar { display: block; width: 100%; height: 1.25rem; overflow: visible }
.track { fill: var(--track) }
.base { fill: var(--kind) }
.added { fill: var(--added) }
line { vector-effect: non-scaling-stroke }
.month { stroke: var(--card); opacity: 0.7 }
.mark { stroke: var(--foreground); stroke-width: 1.5; stroke-linecap: round }

.month-scale {
  display: grid;
  grid-template-columns: repeat(12, 1fr);
  color: var(--muted-foreground);
  font-size: 0.68rem;
  line-height: 1.3;
  text-align: center;
}
