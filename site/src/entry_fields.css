.season-row { display: grid; gap: 0.4rem }
.season-row + .season-row { padding-top: 0.75rem; border-top: 1px solid var(--border) }
h3 { margin: 0; font-size: 1rem }
