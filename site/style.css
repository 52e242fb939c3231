@import "stet/look";

@palette { color: #3556c8; gray: cool }

:root {
  --font-size: 14px;
  --canvas: light-dark(#f8f9fb, #14161b);
  --wire: light-dark(#98a1b2, #667085);

  /* Orange is kept for one meaning, which is that a wire crosses the network. */
  --cut: light-dark(#e2610e, #f5924e);
  --cut-text: light-dark(#ad4400, #f9b183);
}

.app { display: flex; flex-direction: column; height: 100dvh }
.app > main { flex: 1; min-height: 0 }
.app > .alert { align-items: center }

/* A service's colors come from its hue. */
.tinted {
  --strong: light-dark(oklch(0.5 0.13 var(--hue)), oklch(0.76 0.11 var(--hue)));
  --soft: light-dark(oklch(0.985 0.012 var(--hue)), oklch(0.29 0.04 var(--hue)));
}

/* The panel, and the pieces that its tabs share. */
.panel { display: flex; flex-direction: column; height: 100%; overflow-wrap: anywhere }
.panel [role=tablist] { flex: none; padding-inline: 16px }
.panel-body { display: grid; flex: 1; align-content: start; gap: 18px; margin: 0; padding: 16px; overflow-y: auto }
.panel-body p { margin: 0 }

.listing h3 { margin: 0 0 4px; color: var(--muted-foreground); font-size: 11.5px; letter-spacing: 0.05em; text-transform: uppercase }
.listing ul { margin: 0 -8px; padding: 0; list-style: none }
.listing li { margin: 0 }

.finding { display: flex; align-items: center; justify-content: space-between; gap: 12px; width: 100%; padding: 5px 8px; border-radius: var(--radius); text-align: start }
.finding:hover { background-color: var(--secondary) }
.finding small { display: block; color: var(--muted-foreground) }
.finding > :last-child:not(:first-child) { flex: none; font-variant-numeric: tabular-nums }
.finding.metered { padding-bottom: 9px; background: linear-gradient(90deg, var(--cut) max(var(--share), 2px), var(--secondary) 0) 8px calc(100% - 3px) / calc(100% - 16px) 3px no-repeat }

.tags { display: flex; flex-wrap: wrap; align-items: center; gap: 6px }
.service-tag { padding: 2px 10px; border-radius: 13px; background: var(--accent); font-size: 13px; font-weight: 600 }
.service-tag.tinted { background: var(--strong); color: var(--background) }

dialog.roomy { width: min(52rem, 100vw - 2rem); max-width: none }

/* In their usual corner, toasts would cover the panel's buttons. */
.toasts { --toasts-inset: auto auto 3.5rem 0.75rem }
