@import "stet/look";

@palette { color: #3d6b35; gray: warm }

:root {
  --font-heading: "Iowan Old Style", "Palatino Linotype", Palatino, Charter, Georgia, serif;
  --font-size: 15px;
  --radius: 10px;
  --background: light-dark(#faf7ef, #161813);
  --card: light-dark(#fffefb, #1f221b);
  --meadow: light-dark(#e9efdc, #212a1c);
  --pollen: light-dark(#f8ecce, #2c2615);
  --track: light-dark(#ebe6d8, #31352b);
  --added: light-dark(#e09a10, #f2b93f);
}

h1, h2, h3, .brand { font-family: var(--font-heading); letter-spacing: -0.01em }
h1 { font-size: clamp(1.75rem, 4vw, 2.4rem); line-height: 1.15 }
h2 { font-size: 1.4rem }
h3 { font-size: 1.15rem }
h1, h2, h3, p { overflow-wrap: anywhere }
.brand { font-size: 1.1rem; line-height: 1; color: var(--primary-text) }
.flow > section, .columns > section { border-top: 1px solid var(--border) }
[role=tabpanel] { padding-top: 1.25rem }
nav .badge { background: var(--added); color: #2b1d00; font-weight: 600 }
.viewer-name { max-width: 10rem; overflow: hidden; text-overflow: ellipsis }
.form-screen { width: 100%; max-width: 38rem; margin-inline: auto; --gap: 1.25rem }
.field-pair { display: grid; grid-template-columns: repeat(auto-fit, minmax(13rem, 1fr)); gap: 1rem }
.field-pair input { width: 100% }
.season-dates { display: inline-block }
.month-and-day { display: grid; grid-template-columns: 3fr 2fr; gap: 0.5rem }

@media (width < 68rem) {
  .if-room { display: none }
}

/* A tablet has a desktop's top bar and tables, but no room for their extras. */
@media (48rem < width < 58rem) {
  .shell > header > nav svg { display: none }
  td .species-name :is(i, .kind-icon) { display: none }
}

/* Each kind of species has a color, which its icon and its drawings use. */
.kind-flower { --kind: light-dark(#b5487d, #e58ab4) }
.kind-tree { --kind: light-dark(#4c8039, #8dbf78) }
.kind-bird { --kind: light-dark(#37709f, #7fb2dd) }
.kind-insect { --kind: light-dark(#7658b0, #b29be3) }
.kind-fungus { --kind: light-dark(#ad4632, #e68a76) }
.kind-animal { --kind: light-dark(#257f78, #6cc4bc) }

.kind-icon {
  display: grid;
  flex: none;
  place-items: center;
  width: 2.5em;
  height: 2.5em;
  border-radius: 50%;
  background: color-mix(in srgb, var(--kind) 14%, transparent);
  color: var(--kind);
}
.kind-icon svg { width: 55%; height: 55% }

.species-name { display: flex; align-items: center; gap: 0.75rem; min-width: 0 }
.species-name :is(h1, h2, h3, i, p) { margin: 0 }
.species-name i { display: block; color: var(--muted-foreground); font-family: var(--font-heading); font-weight: normal }
.species-name a { color: inherit; text-decoration: none }
.species-name a:hover { text-decoration: underline }

@media (width > 48rem) {
  .year-cell { width: 40% }
  .season-cell .season-dates { display: block }
}

.legend { display: flex; flex-wrap: wrap; gap: 0.25rem 1rem; margin: 0; padding: 0; color: var(--muted-foreground); font-size: 0.8rem }
.legend li { display: flex; align-items: center; gap: 0.4rem; margin: 0 }
.legend li::before { content: ""; width: 1rem; height: 0.55rem; border-radius: 2px; background: var(--kind) }
.legend .added::before { background: var(--added) }
.legend .today::before { width: 2px; height: 0.9rem; background: var(--foreground) }

.sign-in { width: 100%; max-width: 24rem; margin-inline: auto }
.signed-out { visibility: hidden }
.sign-in-again { width: 26rem; border: 0; background: none; box-shadow: none }
.sign-in-again[open] { display: grid; gap: 1rem }
.sign-in-again > .row { order: -1 }
.sign-in-again::backdrop { background: var(--background) }
fieldset[name=code] { display: contents }
