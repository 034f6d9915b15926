.title { display: flex; align-items: baseline; justify-content: space-between; gap: 0.5rem }
.title small { flex: none; line-height: 1 }

.flight-figure {
  display: flex;
  align-items: center;
  gap: 0.75rem;
  padding: 0.45rem 0.75rem;
  border-radius: var(--radius);
  background: var(--wash);
}

.flight-figure strong { flex: none; font-size: 1.25rem; color: var(--ink) }
.flight-figure p { min-width: 0; margin: 0; font-size: 13px; line-height: 1.35; overflow-wrap: anywhere }

/* A large crew scrolls, so that it doesn't push the slider out of sight. */
.crew { max-height: 11.5rem; margin: 0; padding: 0; overflow: auto; list-style: none }

li { display: flex; align-items: baseline; gap: 0.45rem; font-size: 13px; line-height: 22px }
h3, li > * { overflow: hidden; text-overflow: ellipsis; white-space: nowrap }
li button { display: block; min-width: 0; color: var(--foreground) }
li b { flex: none; color: var(--ink) }
small { font-size: 12px; color: var(--muted-foreground) }
.role { flex: 1 }
.cause { flex: none; min-width: 3.6rem }
