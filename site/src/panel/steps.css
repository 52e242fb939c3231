.steps { margin: 0; padding: 0; list-style: none; outline: none; counter-reset: step }
.steps > li { position: relative; display: grid; gap: 6px; margin: 0; padding: 0 0 22px 38px; counter-increment: step }
.steps > li p { margin: 0; color: var(--muted-foreground) }

.steps > li::before {
  content: counter(step);
  position: absolute;
  width: 26px;
  border-radius: 50%;
  background: var(--foreground);
  color: var(--background);
  font-weight: 700;
  line-height: 26px;
  text-align: center;
}

.steps > li:not(:last-child)::after {
  content: "";
  position: absolute;
  inset: 30px auto 4px 12px;
  border-left: 2px solid var(--border);
}

.strands { margin: 0; padding: 8px 12px; border-radius: var(--radius); background: var(--destructive-soft) }
.strands li { display: flex; justify-content: space-between; gap: 12px; margin: 0 }

.work { padding: 8px 12px; border-radius: var(--radius); background: var(--muted) }
.work h3 { margin: 0; font-size: 13px }
.work ul { margin: 0; padding: 0; list-style: none }
.work li { margin: 2px 0 0 }
