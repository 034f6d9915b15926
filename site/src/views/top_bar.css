.top-bar {
  display: flex;
  flex-wrap: wrap;
  align-items: center;
  gap: 0.4rem 1.25rem;
  padding: 0.55rem 0.9rem;
  border-bottom: 1px solid var(--border);
}

.top-bar h1 {
  display: flex;
  align-items: center;
  gap: 0.5rem;
  margin: 0;
  font-size: 1.05rem;
  white-space: nowrap;
}

.top-bar h1 :global(svg) { color: var(--primary-text) }

.tools { display: flex; align-items: center; gap: 0.15rem }
.tools input { width: auto }

.end { margin-inline-start: auto }

/* This takes only spare room, so that the grid doesn't jump when the first save removes it. */
.sample {
  flex: 1 1 0;
  min-width: 0;
  margin: 0;
  overflow: hidden;
  white-space: nowrap;
  font-size: 13px;
  color: var(--muted-foreground);
}

@media (max-width: 1350px) { .sample { display: none } }

@media (max-width: 1160px) { .tools.end .wide-only { display: none } }

/* On a phone the bar has two rows, with the title and the buttons on the first. */
@media (max-width: 760px) {
  .top-bar { justify-content: space-between; gap: 0.25rem; padding: 0.35rem 0.5rem }
  .top-bar h1, .tools.end { order: -1 }
  .top-bar h1 { gap: 0.3rem; font-size: 0.9rem }
  .top-bar h1 :global(svg) { display: none }
  .tools { gap: 0 }
  .segmented button { flex: none }
  .top-bar button { min-width: 0; padding-inline: 0.4rem; font-size: 13px }
  .top-bar button.icon { width: 1.9rem; padding: 0 }
  .tools input { width: 8.5rem; padding-inline: 0.35rem }
}
