section { display: grid; gap: 6px; margin: 0; padding: 8px 12px; border: 1px solid var(--border); border-radius: var(--radius) }
h3 { margin: 0; font-size: 13px }
small { color: var(--muted-foreground) }
ul { display: grid; gap: 6px; margin: 0; padding: 0; list-style: none }
header, li { display: flex; align-items: center; justify-content: space-between; gap: 12px; margin: 0 }
button { flex: none }
