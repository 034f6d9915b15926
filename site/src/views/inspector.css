.inspector { height: 100%; overflow: auto; background: var(--card) }

header { display: flex; align-items: center; gap: 0.65rem; padding: 0.8rem 1rem 0 }
hgroup { flex: 1; min-width: 0 }
h2 { margin: 0; font-size: 1rem; line-height: 1.25; overflow-wrap: anywhere }
hgroup p { margin: 0; font-size: 13px; color: var(--muted-foreground) }

.facts { font-size: 13px; color: var(--muted-foreground) }
.facts b { color: var(--foreground) }

.outlook {
  padding: 0.6rem 0.75rem;
  border-radius: var(--radius);
  background: var(--wash, var(--muted));
}

.outlook strong { font-size: 1.05rem; color: var(--ink) }
.outlook p { margin: 0.1rem 0 0; font-size: 13px; line-height: 1.4 }

.row { --gap: 0.4rem }
