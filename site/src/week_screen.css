.overview {
  display: grid;
  grid-template-columns: 3fr 2fr;
  align-items: center;
  gap: 1.5rem;
  padding: 1.25rem clamp(1.25rem, 4vw, 3rem);
  border-radius: 1.25rem;
  background: var(--meadow);
}

h1 { font-size: clamp(2rem, 4.5vw, 3.1rem) }
.dates { color: var(--primary-text); font-size: 0.85rem; font-weight: 600; letter-spacing: 0.08em; text-transform: uppercase }
.lead { max-width: 32rem; margin-bottom: 0.5rem; font-size: 1.05rem }
.button:not(.ghost) { background: var(--card) }
figure { display: grid; gap: 0.3rem; margin: 0 }
.legend { justify-content: center }
.legend .week::before { background: color-mix(in srgb, var(--foreground) 40%, var(--card)) }

/* Each group asks for the room that its cards need, so that small ones share a row. */
.groups { display: flex; flex-wrap: wrap; gap: 2.25rem 1rem; margin-top: 2.25rem }
.groups section { display: grid; grid-template-rows: auto 1fr; gap: 0.75rem; min-width: 0 }
.groups section > * { margin: 0 }
.cards { display: grid; grid-template-columns: repeat(auto-fill, minmax(min(16rem, 100%), 1fr)); gap: 1rem }

/* The rest keeps the first species' name in view. Each height is about the least at which the layout
   before it has room for that name, under the longest dates, all three buttons and the longest key.
   The tests in src/week_screen.XX of every size. */

/* The wheel takes what's left after 21rem for the top bar, its key, a heading and the name. */
figure :global(.year-wheel) { max-width: clamp(12rem, 100vh - 21rem, 23rem) }

/* A smaller window gives up room in four steps, and each applies only inside the one before.

   1. The wheel is small, and its key is beside it. That's for a phone, which ends at 48rem in Stet's
   look, and for a desktop window that's too short for two columns. Those need 36rem of height, or
   42rem where the window is under 72rem wide and their text takes more lines. Such a desktop window
   takes steps 2 and 3 as well. */
@media (width < 48rem), (width < 72rem) and (height < 42rem), (height < 36rem) {
  .overview { grid-template-columns: 1fr; gap: 0.5rem; padding: 1rem }
  .overview > .stack { --gap: 0.5rem }
  h1 { font-size: 1.5rem }
  .lead { margin: 0; font-size: 0.9rem }
  figure { grid-template-columns: minmax(0, 12rem) max-content; justify-content: center; align-items: center; gap: 1rem }
  figure :global(text:not(.figure)) { font-size: 18px }
  .legend { flex-direction: column }
  .groups { margin-top: 1rem }

  /* 2. The introduction goes. With it, a phone needs 49.5rem of height, or 55rem if it's under
     22.5rem (360 pixels) wide, where the text and the buttons take more lines. */
  @media (height < 49.5rem), (width < 22.5rem) and (height < 55rem) {
    .lead { display: none }

    /* 3. The wheel and its key go below the species. With them above, a phone needs 45rem of height.
       The narrowest takes this step together with step 2. */
    @media (height < 45rem), (width < 22.5rem) {
      :global(main:has(> .overview)) { display: flex; flex-direction: column }
      .overview { display: contents }
      .overview > * { padding: 0.75rem; border-radius: 1.25rem; background: var(--meadow) }
      .overview > .stack, .overview nav { --gap: 0.25rem }
      h1, h2 { font-size: 1.25rem }
      figure { order: 1; margin-top: 2.25rem }
      .groups { margin-top: 0.75rem }
      .groups section { gap: 0.4rem }

      /* 4. Each heading shares a line with its dates or its hint. That's for a phone that's held
         sideways, which is under 30rem high, if it has the 35rem of width that both need. */
      @media (width >= 35rem) and (height < 30rem) {
        .overview > .stack, hgroup { display: flex; flex-flow: row wrap; align-items: baseline; column-gap: 1rem }
        .overview nav { width: 100% }
      }
    }
  }
}
