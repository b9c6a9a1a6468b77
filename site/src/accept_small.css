.accept-small { align-self: start; justify-self: start }

/* Only the list scrolls, so that the buttons stay in reach. */
.confirmation[open] { display: flex; flex-direction: column }
.changes { margin: 0; padding: 0; overflow-y: auto }
li { display: block; margin: 0; padding-block: 0.5rem; border-top: 1px solid var(--border) }
strong { overflow-wrap: anywhere }

@media (width < 48rem) {
  .accept-small { width: 100% }
  button { min-height: 44px }
}
