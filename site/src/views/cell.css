.strip { position: relative; height: 4px; margin-right: -1px }
.strip i { position: absolute; top: 0; bottom: 0; background: var(--primary) }
.strip i.unknown { background: var(--unknown); opacity: 0.25 }

.blank, .off, .leave {
  display: grid;
  place-items: center;
  position: absolute;
  inset: 4px 0 0;
  font-size: 11.5px;
  color: var(--muted-foreground);
}

.blank { background: var(--hatching); color: var(--unknown); font-size: 13px }
.leave { background: var(--muted) }

.duty {
  position: relative;
  display: grid;
  grid-template-columns: minmax(0, 1fr);
  align-content: center;
  height: 62px;
  padding: 0 3px;
  background: var(--wash);
  font-size: 10.5px;
  line-height: 1.25;
  text-align: center;
  white-space: nowrap;
  transition: background-color 150ms;
}

.times { font-weight: 600; letter-spacing: -0.03em }

.flight {
  display: flex;
  justify-content: center;
  gap: 3px;
  font-size: 9.5px;
  color: var(--muted-foreground);
}

.flight > :first-child, .tag { overflow: hidden; text-overflow: ellipsis }

.figure { margin-top: 2px; font-size: 14px; line-height: 1.1; color: var(--ink) }
.tag { color: var(--ink) }

.hope { font-size: 9.5px; color: var(--muted-foreground) }

/* A second figure is one more line, so its whole row grows by that much. */
:global(tr):has(.hope) .duty { height: 76px }

.duty.is-unknown { background: var(--hatching), var(--wash) }
.duty.is-breach { --ink: white; background: var(--breach-fill); color: white }
.duty.is-breach .flight { color: inherit }

/* The selected duty's crew. */
.crew-mark { position: absolute; inset: 0; border: 2px solid var(--primary); border-radius: 3px }
.is-breach .crew-mark { box-shadow: inset 0 0 0 1px white }

/* A delay that's being tried marks its own duties, and rings each one that it harms. */
.duty.late .times {
  margin: 0 -2px;
  border-radius: 3px;
  background: var(--primary);
  color: var(--primary-foreground);
}

.duty.harmed {
  z-index: 1;
  border-radius: 3px;
  box-shadow: 0 0 0 2px var(--background), 0 0 0 4px var(--breach);
  animation: strike 400ms ease-out;
}

@keyframes strike { from { transform: scale(1.18) } }
@media (prefers-reduced-motion) { .duty.harmed { animation: none } }
