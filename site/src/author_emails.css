.author-email { display: block; min-width: 9rem; color: var(--muted-foreground); white-space: normal; overflow-wrap: anywhere }
