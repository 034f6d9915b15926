.help { width: min(52rem, 100vw - 1.5rem); max-width: none; font-size: 13.5px }

header { display: flex; align-items: center; justify-content: space-between }
h2 { margin: 0 }
h3 { margin: 0.9rem 0 0.3rem; font-size: 1rem }
p { margin: 0.75rem 0 0; color: var(--muted-foreground) }

.terms { display: block; margin: 0 }
.terms dt { margin-top: 0.45rem; font-weight: 600; color: var(--foreground) }
.terms dd { margin: 0; color: var(--muted-foreground) }
