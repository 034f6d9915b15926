.survey {
  display: flex;
  flex: none;
  align-items: center;
  gap: 0.75rem;
  margin-inline-start: auto;
  font-size: 12.5px;
}

.doubts { color: var(--unknown) }
.clear { color: var(--easy) }
.breaches { background: var(--breach-wash); color: var(--breach) }

b { font-weight: 600 }
small { display: block; color: var(--muted-foreground) }
