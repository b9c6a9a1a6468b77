.news { margin-top: 2.25rem; padding: 1.25rem; border-radius: 1.25rem; background: var(--pollen) }
ul { display: grid; grid-template-columns: repeat(auto-fill, minmax(14rem, 1fr)); gap: 1rem; margin: 0.9rem 0 0; padding: 0 }
li { margin: 0 }
a { font-weight: 600 }
p { font-size: 0.85rem }
