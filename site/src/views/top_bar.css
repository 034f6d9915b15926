.top-bar {
  display: flex;
  flex-wrap: wrap;
  align-items: center;
  gap: 0.4rem 1.25rem;
  padding: 0.55rem 0.9rem;
  border-bottom: 1px solid var(--border);
}

.top-bar h1 {
  display: flex;
  align-items: center;
  gap: 0.5rem;
  margin: 0;
  font-size: 1.05rem;
  white-space: nowrap;
}

.top-bar h1 svg { color: var(--primary-text) }

.tools { display: flex; align-items: center; gap: 0.15rem }
.tools input { width: auto }
