.overview {
  display: grid;
  grid-template-columns: 3fr 2fr;
  align-items: center;
  gap: 1.5rem;
  padding: 1.25rem clamp(1.25rem, 4vw, 3rem);
  border-radius: 1.25rem;
  background: var(--meadow);
}

h1 { font-size: clamp(2rem, 4.5vw, 3.1rem) }
.dates { color: var(--primary-text); font-size: 0.85rem; font-weight: 600; letter-spacing: 0.08em; text-transform: uppercase }
.lead { max-width: 32rem; margin-bottom: 0.5rem; font-size: 1.05rem }
.button:not(.ghost) { background: var(--card) }
figure { display: grid; gap: 0.3rem; margin: 0 }
.legend { justify-content: center }
.legend .week::before { background: color-mix(in srgb, var(--foreground) 40%, var(--card)) }

/* Each group asks for the room that its cards need, so that small ones share a row. */
.groups { display: flex; flex-wrap: wrap; gap: 2.25rem 1rem; margin-top: 2.25rem }
.groups section { display: grid; grid-template-rows: auto 1fr; gap: 0.75rem; min-width: 0 }
.groups section > * { margin: 0 }
.cards { display: grid; grid-template-columns: repeat(auto-fill, minmax(min(16rem, 100%), 1fr)); gap: 1rem }

/* On a phone, the overview leaves room for the first species. */
@media (width < 48rem) {
  .overview { grid-template-columns: 1fr; gap: 0.5rem; padding: 1rem }
  .overview > .stack { --gap: 0.5rem }
  h1 { font-size: 1.5rem }
  .lead { margin: 0; font-size: 0.9rem }
  figure { grid-template-columns: minmax(0, 12rem) max-content; justify-content: center; align-items: center; gap: 1rem }
  figure :global(text:not(.figure)) { font-size: 18px }
  .legend { flex-direction: column }
  .groups { margin-top: 1rem }
}

@media (width < 48rem) and (height < 47rem) {
  .lead { display: none }
}
