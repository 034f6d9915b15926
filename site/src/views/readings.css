.readings { display: grid; gap: 0.55rem; margin: 0; padding: 0; list-style: none }

li {
  display: grid;
  grid-template-columns: 5.5rem 1fr auto;
  align-items: center;
  gap: 0 0.6rem;
  font-size: 13px;
  line-height: 1.3;
}

.limit { grid-column: span 2 }
.spare { color: var(--ink); font-weight: 600 }
.measured { grid-column: span 2; font-size: 12px; color: var(--muted-foreground) }

.meter {
  position: relative;
  height: 6px;
  border-radius: 3px;
  background: var(--border);
  overflow: hidden;
}

.meter i { position: absolute; inset: 0 auto 0 0; transition: width 150ms }
.sure { background: var(--ink) }
.maybe { background: repeating-linear-gradient(135deg, var(--unknown) 0 1px, transparent 1px 3px) }
