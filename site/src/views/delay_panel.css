.title { display: flex; align-items: center; justify-content: space-between }
.title label { width: 6.75rem; padding-inline-end: 0.5rem }

/* The track is green for as long as the duty can absorb the delay, or violet if that is a hope. */
.slider {
  width: 100%;
  height: 30px;
  margin: 0;
  padding: 0;
  appearance: none;
  background: none;
  cursor: grab;
}

.slider {
  --track: linear-gradient(to right, var(--safe, var(--easy)) calc(10px + (100% - 20px) * var(--absorbed)), color-mix(in srgb, var(--breach) 35%, transparent) 0);
}

.slider.hopeful { --safe: color-mix(in srgb, var(--unknown) 55%, transparent) }
.slider::-webkit-slider-runnable-track { height: 8px; border-radius: 4px; background: var(--track) }
.slider::-moz-range-track { height: 8px; border-radius: 4px; background: var(--track) }

.slider::-webkit-slider-thumb {
  appearance: none;
  width: 20px;
  height: 20px;
  margin-top: -6px;
  border: 2px solid var(--foreground);
  border-radius: 50%;
  background: var(--card);
  box-shadow: 0 1px 4px #0004;
}

.segmented { display: flex }
.segmented button { flex: 1; min-width: 0 }
.segmented span { overflow: hidden; text-overflow: ellipsis; white-space: nowrap }
