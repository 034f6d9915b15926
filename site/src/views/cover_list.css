.cover { font-size: 13px }

ul { margin: 0; padding: 0; list-style: none }

li {
  display: flex;
  align-items: center;
  justify-content: space-between;
  gap: 0.5rem;
  padding: 0.25rem 0;
  line-height: 1.25;
}

li > span { min-width: 0; overflow-wrap: anywhere }
li > button { flex: none; border: 1px solid var(--border); background: var(--card) }

b { font-weight: 600 }
small { display: block; font-size: 12px; color: var(--muted-foreground) }
.unplanned { color: var(--unknown) }
.nobody { margin: 0.25rem 0 }
.more { margin: 0.2rem 0; font-size: 12px; text-align: start }

details { margin: 0; padding: 0; border: 0 }

summary {
  min-height: 0;
  padding: 0.2rem 0;
  font-size: 12px;
  font-weight: 400;
  color: var(--muted-foreground);
}
