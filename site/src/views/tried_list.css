.delays { display: grid; gap: 0.35rem; margin: 0; padding: 0; list-style: none }

.delay {
  display: flex;
  align-items: center;
  justify-content: space-between;
  gap: 0.5rem;
  padding: 0.3rem 0.3rem 0.3rem 0.75rem;
  border-radius: var(--radius);
  background: color-mix(in srgb, var(--primary) 13%, var(--background));
  font-size: 13px;
  line-height: 1.3;
}

.delay > span, .owner { min-width: 0; overflow-wrap: anywhere }
.delay > button { flex: none }
.delay .link { font-weight: 600; text-align: start }
.delay small { display: block; font-size: 12px }

.harms { display: grid; gap: 0.5rem; margin: 0; padding: 0; list-style: none }
.harms:empty { display: none }

.harm {
  padding: 0.55rem 0.75rem;
  border-radius: var(--radius);
  background: var(--wash);
  font-size: 13px;
}

.harm > button { font-weight: 600; color: var(--foreground) }
.broken { margin: 0; font-weight: 600; color: var(--ink) }
.owner { display: block }
