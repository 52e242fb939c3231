.scoreboard {
  display: grid;
  grid-template-columns: repeat(3, auto);
  gap: 10px 16px;
  margin: 0;
  padding: 14px 16px;
  border-bottom: 1px solid var(--border);
}

dt { color: var(--muted-foreground); font-size: 12px; font-weight: 400 }
dd { display: flex; align-items: baseline; gap: 8px; margin: 0; font-variant-numeric: tabular-nums }
strong { font-size: 22px; line-height: 1.2 }

.traffic { grid-column: 1 / -1 }
.traffic strong { color: var(--cut-text); font-size: 34px; letter-spacing: -0.02em }
:is(.split, .circle) strong { color: var(--destructive) }
.shared strong { color: var(--warning) }
.clear strong { color: var(--success) }

@media (width < 760px) {
  .scoreboard { grid-template-columns: auto repeat(3, minmax(0, 1fr)); gap: 10px; padding: 8px 16px }
  .scoreboard > div { display: grid; align-content: space-between }
  dt { max-width: 6.5rem; font-size: 11px; line-height: 1.25 }
  dd { flex-wrap: wrap; gap: 0 4px }
  .traffic { grid-column: auto }
  .traffic strong { font-size: 22px }
}
