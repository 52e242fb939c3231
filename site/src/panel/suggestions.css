.moves { display: grid; gap: 10px; margin: 0; padding: 0; outline: none }

.move {
  display: grid;
  grid-template-columns: 1fr auto;
  gap: 8px 12px;
  margin: 0;
  padding: 12px 14px;
  border: 1px solid var(--border);
  border-radius: 10px;
}

.move:is(:hover, :focus-within) { border-color: var(--ring); background: var(--muted) }
.move > * { grid-column: 1 }
.move h3 { margin: 0; font-size: 15px }
.move button { grid-area: 1 / 2 / 3; align-self: start }
.effects { grid-column: 1 / -1; margin: 0; padding: 0; list-style: none }
.effects li { margin: 0 }
