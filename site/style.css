@import "stet/look";

@palette { color: #3d6b35; gray: warm }

:root {
  --font-heading: "Iowan Old Style", "Palatino Linotype", Palatino, Charter, Georgia, serif;
  --font-size: 15px;
  --radius: 10px;
  --background: light-dark(#faf7ef, #161813);
  --card: light-dark(#fffefb, #1f221b);
}

h1, h2, h3, .brand { font-family: var(--font-heading); letter-spacing: -0.01em }
h1 { font-size: clamp(1.75rem, 4vw, 2.4rem); line-height: 1.15 }
h2 { font-size: 1.4rem }
h3 { font-size: 1.15rem }
h1, h2, h3, p { overflow-wrap: anywhere }
.brand { font-size: 1.1rem; color: var(--primary-text) }
.viewer-name { max-width: 10rem; overflow: hidden; text-overflow: ellipsis }
.form-screen { width: 100%; max-width: 38rem; margin-inline: auto; --gap: 1.25rem }

.sign-in { width: 100%; max-width: 24rem; margin-inline: auto }
.signed-out { visibility: hidden }
.sign-in-again { width: 26rem; border: 0; background: none; box-shadow: none }
.sign-in-again[open] { display: grid; gap: 1rem }
.sign-in-again > .row { order: -1 }
.sign-in-again::backdrop { background: var(--background) }
fieldset[name=code] { display: contents }
