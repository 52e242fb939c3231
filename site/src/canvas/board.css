.board {
  position: relative;
  display: grid;
  grid-template: auto minmax(0, 1fr) auto / minmax(0, 1fr);
  height: 100%;
  overflow: clip;
  background: radial-gradient(var(--border) 1px, transparent 1.3px) 0 0 / 22px 22px, var(--canvas);
  container-type: inline-size;
}

header, footer { z-index: 1; display: flex; align-items: center; gap: 6px; pointer-events: none }
header { flex-direction: column; padding: 12px 8px 0 }
footer { justify-content: flex-end; padding: 0 12px 12px }

.tray { display: flex; gap: 2px; padding: 4px; border: 1px solid var(--border); border-radius: 12px; background: var(--card); box-shadow: 0 2px 8px #0001; pointer-events: auto }
.tray hr { width: 1px; margin: 4px; border: 0; background: var(--border) }
.tray [aria-pressed=true] { background: var(--primary); color: var(--primary-foreground) }

.blank { position: absolute; inset: 42% 24px auto; display: grid; justify-items: center; gap: 12px; color: var(--muted-foreground); font-size: 16px; text-align: center }

.hint, .legend { margin: 0; padding: 2px 8px; border-radius: 6px; background: var(--canvas); color: var(--muted-foreground); font-size: 13px }
.hint { text-align: center }
.legend { display: flex; flex-wrap: wrap; gap: 2px 16px; margin-right: auto; font-size: 12px }
.legend li { display: flex; align-items: center; gap: 6px; margin: 0 }
.legend b { width: 18px; height: 11px; border: 1.5px solid var(--input); border-radius: 3px; background: var(--card) }
.legend i { width: 20px; border-top: 2px solid var(--wire) }
.legend i.cut { border-color: var(--cut) }
.legend i.read { border-top-style: dashed }
.legend .decoupled { width: 28px; height: 12px; fill: none; stroke: var(--wire); stroke-width: 1.5; stroke-linejoin: round }
.legend .dots { stroke-width: 3; stroke-dasharray: 0 6; stroke-linecap: round }

@container (width < 560px) {
  header { gap: 2px; padding-top: 6px }
  header button { flex-direction: column; gap: 1px; height: auto; padding: 4px 10px; font-size: 11px }
  footer { position: absolute; inset: auto 0 0 auto; padding: 6px }
  footer .tray { padding: 0 }
  .hint { font-size: 12px }
  .legend { display: none }
}
