.roster {
  width: 100%;
  margin: 0;
  table-layout: fixed;
  border-collapse: separate;
  border-spacing: 0;
}

th, td {
  padding: 0;
  border: 0;
  border-bottom: 1px solid var(--border);
  background: var(--background);
}

td { position: relative; height: 67px; vertical-align: top; border-right: 1px solid var(--border) }

thead th { position: sticky; top: 0; z-index: 3; height: 42px; vertical-align: middle }

.day { text-align: center; line-height: 1.2; color: var(--foreground) }
.day small { display: block; font-size: 11px; color: var(--muted-foreground) }
.day b { font-size: 12.5px; font-weight: 600 }
.day.weekend { background: var(--muted) }
.day[aria-current] { background: var(--primary) }
.day[aria-current] :is(b, small) { color: var(--primary-foreground) }

.name {
  position: sticky;
  left: 0;
  z-index: 2;
  width: var(--name-width);
  padding: 0 0.75rem;
  border-right: 1px solid var(--border);
  text-align: start;
  vertical-align: middle;
}

thead .name { z-index: 4 }

.name b, .name small {
  display: block;
  overflow: hidden;
  text-overflow: ellipsis;
  white-space: nowrap;
}

.name b { font-size: 13px; font-weight: 600; color: var(--foreground) }
.name small { font-size: 11.5px; font-weight: 400; color: var(--muted-foreground) }

.roster { outline: none; user-select: none }
tr.current .name { box-shadow: inset 3px 0 var(--primary) }

/* These keep a cell clear of the headings that stay put, when it's scrolled into view. */
td { cursor: cell; scroll-margin: 44px 0 var(--chart-height) var(--name-width) }

td[aria-selected=true]::after {
  content: "";
  position: absolute;
  inset: 0 -1px -1px 0;
  z-index: 1;
  background: color-mix(in srgb, var(--primary) 14%, transparent);
  pointer-events: none;
}

td.current::after {
  background: none;
  border: 2px solid var(--muted-foreground);
  border-radius: 3px;
}

.roster:focus-within td.current::after { border-color: var(--foreground) }

.name button { display: block; max-width: 100%; min-height: 0; padding: 0; text-align: start }
.name button:hover b { text-decoration: underline }

@media (max-width: 760px), (max-height: 600px) { td { scroll-margin-bottom: 0 } }
@media (max-width: 760px) { .name { padding: 0 0.5rem } }
