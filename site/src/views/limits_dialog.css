.limits { width: min(38rem, 100vw - 1.5rem); max-width: none }

ol { margin: 0; padding: 0; list-style: none }

li {
  display: grid;
  grid-template-columns: 1fr auto;
  align-items: center;
  padding: 0.4rem 0;
  border-top: 1px solid var(--border);
}

li p { grid-column: span 2; margin: 0.2rem 0 0; font-size: 13px }

.sentence { display: flex; flex-wrap: wrap; align-items: center; gap: 0.25rem 0.5rem }
.hours { width: 5rem; text-align: end }
.days { width: 3.5rem; text-align: end }
.add { margin-inline-end: auto }
