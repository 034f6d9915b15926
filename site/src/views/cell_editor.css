.editor {
  position: absolute;
  top: -1px;
  left: -1px;
  z-index: 5;
  width: min(19rem, 62vw);
  min-height: calc(100% + 2px);
  padding: 6px;
  border: 2px solid var(--foreground);
  border-radius: var(--radius);
  background: var(--popover);
  box-shadow: 0 8px 24px #0003;
  cursor: auto;
  user-select: text;
}

.editor.opens-left { left: auto; right: -1px }

input { width: 100% }
p { margin: 5px 2px 0; font-size: 12px; line-height: 1.3; white-space: normal }
p:not(.danger) { color: var(--muted-foreground) }
