.case { display: grid; grid-template-columns: 2fr 3fr auto; align-items: center; gap: 1rem 2rem }
.stack { --gap: 0.5rem }
h2 { font-size: 1.2rem }
.effect { margin: 0; font-weight: 600 }
.seasons { display: flex; flex-wrap: wrap; align-items: center; gap: 0 0.4rem; margin: 0 0 0.5rem }
.buttons { display: grid; gap: 0.5rem; min-width: 10rem }
.new-season { grid-column: 1 / -1 }

@media (width < 56rem) {
  .case { grid-template-columns: 1fr }
  .buttons { grid-template-columns: 1fr 1fr }
}
