.status-bar {
  display: flex;
  flex: none;
  align-items: center;
  gap: 0.5rem;
  min-height: 42px;
  padding: 0.25rem 0.9rem;
  border-bottom: 1px solid var(--border);
  font-size: 13px;
}

.status-bar > button { flex: none }
p { margin: 0; line-height: 16px }
p button { font-weight: 600; text-align: start }

.trying { background: color-mix(in srgb, var(--primary) 13%, var(--background)) }

/* An item that doesn't fit on two lines wraps out of sight, so that none is cut in half. */
.key {
  display: flex;
  flex-wrap: wrap;
  gap: 0 1.1rem;
  min-width: 0;
  max-height: 38px;
  margin: -0.25rem 0;
  padding: 0;
  overflow: hidden;
  line-height: 19px;
  list-style: none;
}

.key li { height: 19px; white-space: nowrap; font-size: 12px; color: var(--muted-foreground) }

.key b {
  margin-inline-end: 0.4rem;
  padding: 1px 5px;
  border-radius: 4px;
  background: var(--wash);
  color: var(--ink);
}

.key b.is-breach { background: var(--breach-fill); color: white }

@media (max-width: 1000px) { .trying :global(.doubts) { display: none } }

@media (max-width: 760px) {
  .key, .trying :global(svg) { display: none }
  .trying { flex-wrap: wrap; gap: 0.25rem 0.4rem; padding-inline: 0.5rem }
  .trying p { flex: 1 0 100% }
}
