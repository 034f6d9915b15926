.chart {
  position: sticky;
  bottom: 0;
  z-index: 3;
  display: flex;
  height: var(--chart-height);
  border-block: 1px solid var(--border);
  background: var(--card);
}

.readout {
  position: sticky;
  left: 0;
  z-index: 1;
  flex: none;
  width: var(--name-width);
  padding: 0.45rem 0.6rem 0.2rem;
  border-right: 1px solid var(--border);
  background: var(--card);
}

.readout select { width: 100%; min-height: 28px; height: 28px; padding-block: 0; font-size: 12.5px }
.readout p { margin: 0 0.15rem; font-size: 12px; line-height: 1.25; color: var(--muted-foreground) }

.whose {
  display: block;
  margin: 0.35rem 0.15rem 0;
  overflow: hidden;
  font-size: 12.5px;
  font-weight: 600;
  line-height: 1.2;
  text-overflow: ellipsis;
  white-space: nowrap;
}

.total strong { font-size: 1.2rem; color: var(--ink) }
.readout .doubt { color: var(--unknown) }

.plot {
  position: relative;
  flex: 1;
  overflow: hidden;
  background: linear-gradient(to left, var(--border) 1px, transparent 0) 0 0 / calc(100% / 14) 100%;
  cursor: ew-resize;
  outline-offset: -2px;
}

.plot > * { position: absolute; pointer-events: none }
svg { width: 100%; height: 100% }
polyline { fill: none; stroke-linejoin: round; vector-effect: non-scaling-stroke }

.known { stroke: var(--primary-text); stroke-width: 2 }
.planned { stroke: var(--muted-foreground); stroke-width: 1.25; stroke-dasharray: 3 3 }
.area { fill: var(--primary); opacity: 0.13 }
.possible { fill: var(--unknown); opacity: 0.16 }

.ceiling { left: 0; right: 0; border-top: 1.5px dashed var(--breach) }

.ceiling span {
  position: absolute;
  bottom: 1px;
  left: 6px;
  font-size: 11.5px;
  font-weight: 600;
  color: var(--breach);
}

.floor { bottom: 2px; left: 6px; font-size: 11px; color: var(--muted-foreground) }
.needle { top: 0; bottom: 0; border-left: 1.5px solid var(--primary-text); translate: -1px }

.peak {
  width: 9px;
  height: 9px;
  border: 1.5px solid var(--card);
  border-radius: 50%;
  background: var(--ink);
  translate: -50% -50%;
}

.peak b {
  position: absolute;
  top: 11px;
  left: 50%;
  padding: 0 5px;
  border-radius: 4px;
  background: var(--breach-fill);
  color: white;
  font-size: 11px;
  font-style: normal;
  white-space: nowrap;
  translate: -50%;
}

/* The window is hidden until the chart is in use, since it lies over the cells. */
.band-track {
  position: absolute;
  inset: 0 0 0 var(--name-width);
  z-index: 1;
  overflow: hidden;
  pointer-events: none;
}

.band {
  position: absolute;
  top: 0;
  bottom: 0;
  border-inline: 1.5px solid var(--primary-text);
  background: color-mix(in srgb, var(--primary) 12%, transparent);
  opacity: 0;
  transition: opacity 150ms;
}

.band-track:has(+ .chart .plot:is(:hover, :focus-visible)) .band { opacity: 1 }

.row-total { display: flex; align-items: center; gap: 0.4rem; margin-top: 2px }

.row-total b {
  min-width: 3.1em;
  font-size: 11.5px;
  font-weight: 600;
  text-align: end;
  color: var(--ink);
}

.gauge { flex: 1; height: 4px; border-radius: 2px; background: var(--border) }
.gauge i { display: block; height: 100%; border-radius: 2px; background: var(--ink) }

/* On a small screen the rows need the room, so the chart comes after them. */
@media (max-width: 760px), (max-height: 600px) { .chart { position: static } }
