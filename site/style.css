@import "stet/look";

@palette { color: #1f5fa8; gray: cool }

:root {
  --font-size: 14px;
  --radius: 7px;

  /* Color is kept for how a duty stands. Each tone has an ink for text and a wash behind it. */
  --easy: light-dark(#116b4f, #6fd6b0);
  --easy-wash: light-dark(#edf7f3, #14272a);
  --tight: light-dark(#8a4b00, #ffc46b);
  --tight-wash: light-dark(#fff1d6, #382b14);
  --breach: light-dark(#b81f2d, #ff9098);
  --breach-wash: light-dark(#fdebec, #3a1a20);
  --breach-fill: #c02433;
  --unknown: light-dark(#5f4b9b, #c0b0f5);
  --unknown-wash: light-dark(#f4f1fb, #221f35);
  --hatching: repeating-linear-gradient(135deg, transparent 0 5px, light-dark(#5f4b9b1f, #c0b0f51f) 5px 7px);

  --name-width: 9.5rem;
  --chart-height: clamp(150px, 100dvh - 738px, 300px);
}

.is-easy { --ink: var(--easy); --wash: var(--easy-wash) }
.is-tight { --ink: var(--tight); --wash: var(--tight-wash) }
.is-breach { --ink: var(--breach); --wash: var(--breach-wash) }
.is-unknown { --ink: var(--unknown); --wash: var(--unknown-wash) }

.app {
  display: flex;
  flex-direction: column;
  height: 100dvh;
  font-variant-numeric: tabular-nums;
}

.workspace { flex: 1; min-height: 0 }

/* Each part of the inspector has its own file, and they share this frame. */
.inspector section {
  display: grid;
  grid-template-columns: minmax(0, 1fr);
  gap: 0.55rem;
  padding: 0.8rem 1rem;
}

.inspector section + section { border-top: 1px solid var(--border) }
.inspector h3 { margin: 0; font-size: 13.5px }
.inspector section > p { margin: 0; font-size: 13px; line-height: 1.4 }

.trouble { flex: none; margin: 0; border-radius: 0 }

@media (max-width: 760px) { :root { --name-width: 7.25rem } }
