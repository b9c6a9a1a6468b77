.species-card { position: relative; display: flex; flex-direction: column; gap: 0.75rem; padding: 1.1rem }
.species-card:hover { border-color: var(--kind) }

/* The name's link covers the whole card. */
a::after { content: ""; position: absolute; inset: 0 }

.summary { display: -webkit-box; overflow: hidden; -webkit-box-orient: vertical; -webkit-line-clamp: 4; font-size: 0.9rem }
.when { margin-top: auto; font-size: 0.85rem }
.when > p { margin: 0 0 0.15rem }
