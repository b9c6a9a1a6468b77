.overview {
  display: grid;
  grid-template-columns: 3fr 2fr;
  align-items: center;
  gap: 1.5rem;
  padding: 1.25rem clamp(1.25rem, 4vw, 3rem);
  border-radius: 1.25rem;
  background: var(--meadow);
}

h1 { font-size: clamp(2rem, 4.5vw, 3.1rem) }
.dates { color: var(--primary-text); font-size: 0.85rem; font-weight: 600; letter-spacing: 0.08em; text-transform: uppercase }
.lead { max-width: 32rem; margin-bottom: 0.5rem; font-size: 1.05rem }
.button:not(.ghost) { background: var(--card) }
figure { display: grid; gap: 0.3rem; margin: 0 }
.legend { justify-content: center }
.legend .week::before { background: color-mix(in srgb, var(--foreground) 40%, var(--card)) }

/* Each group asks for the room that its cards need, so that small ones share a row. */
.groups { display: flex; flex-wrap: wrap; gap: 2.25rem 1rem; margin-top: 2.25rem }
.groups section { display: grid; grid-template-rows: auto 1fr; gap: 0.75rem; min-width: 0 }
.groups section > * { margin: 0 }
.cards { display: grid; grid-template-columns: repeat(auto-fill, minmax(min(16rem, 100%), 1fr)); gap: 1rem }

/* On a phone, the overview leaves room for the first species. */
@media (width < 48rem) {
  .overview { grid-template-columns: 1fr; gap: 0.5rem; padding: 1rem }
  .overview > .stack { --gap: 0.5rem }
  h1 { font-size: 1.5rem }
  .lead { margin: 0; font-size: 0.9rem }
  figure { grid-template-columns: minmax(0, 12rem) max-content; justify-content: center; align-items: center; gap: 1rem }
  figure :global(text:not(.figure)) { font-size: 18px }
  .legend { flex-direction: column }
  .groups { margin-top: 1rem }
}

@media (width < 48rem) and (height < 49.5rem) {
  .lead { display: none }
}

/* In a wide window that's a little short, the wheel gives up just the room that a name needs. */
@media (width >= 48rem) {
  figure :global(.year-wheel) { max-width: min(23rem, max(12rem, 100vh - 21rem)) }
}

/* Where there's no room for both, the wheel and its key go below the species. */
@media (width < 22.5rem) and (height < 55rem),
  (width < 48rem) and (height < 45rem),
  (width < 72rem) and (height < 42rem),
  (height < 36rem) {
  :global(main:has(> .overview)) { display: flex; flex-direction: column }
  .overview { display: contents }
  .overview > * { padding: 0.75rem; border-radius: 1.25rem; background: var(--meadow) }
  .overview > .stack, .overview nav { --gap: 0.25rem }
  h1, h2 { font-size: 1.25rem }
  .lead { display: none }
  figure { order: 1; margin-top: 2.25rem; grid-template-columns: minmax(0, 12rem) max-content; justify-content: center; align-items: center; gap: 1rem }
  figure :global(text:not(.figure)) { font-size: 18px }
  .legend { flex-direction: column }
  .groups { margin-top: 0.75rem }
  .groups section { gap: 0.4rem }
}

/* Sideways, each heading shares a line with its dates or its hint. */
@media (width >= 35rem) and (height < 30rem) {
  .overview > .stack, hgroup { display: flex; flex-flow: row wrap; align-items: baseline; column-gap: 1rem }
  .overview nav { width: 100% }
}
