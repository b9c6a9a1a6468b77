.species-link { font-weight: 600; text-decoration: none }
.place-and-note { display: flex; flex-wrap: wrap; align-items: center; gap: 0 0.5rem; overflow-wrap: anywhere }
.place-and-note small { width: 100%; color: var(--muted-foreground) }
.sensitive { display: inline-flex; align-items: center; gap: 0.2rem; color: var(--muted-foreground); font-size: 0.8rem }
