.wet-ink { display: flex; align-items: center; gap: 0.5rem }
p { margin: 0; font-size: 0.8rem; color: var(--muted-foreground) }
