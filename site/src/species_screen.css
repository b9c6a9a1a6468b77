.entry { display: grid; grid-template-columns: 3fr 2fr; align-items: center; gap: 2rem }
.entry > .stack { --gap: 1.4rem }
.species-name { font-size: 1.35rem }
.description { max-width: 40rem; font-size: 1.1rem; line-height: 1.6; white-space: pre-line }
.facts { display: flex; flex-wrap: wrap; gap: 1rem 2rem; margin: 0 }
.facts > div { display: block }
dt { color: var(--muted-foreground); font-size: 0.85rem }
dd { margin: 0; font: bold 1.15rem var(--font-heading) }
.history small { white-space: normal }

@media (width < 48rem) {
  .entry { grid-template-columns: 1fr }
  .facts { display: grid; grid-template-columns: 1fr 1fr }
  .facts.several { display: flex }
  .history li { display: block }
}
