header { display: flex; align-items: center; gap: 4px; padding: 7px 12px 7px 16px; border-bottom: 1px solid var(--border) }
h1 { display: flex; flex: 1; align-items: center; gap: 9px; min-width: 0; margin: 0; font-size: 16px }
h1 span { overflow: hidden; text-overflow: ellipsis; white-space: nowrap }
h1 :global(svg) { flex: none; width: 22px; height: 22px; color: var(--cut) }

@media (width < 560px) {
  header { gap: 0; padding-inline: 10px 4px }
  h1 { gap: 6px; font-size: 11px; line-height: 1.15 }
  h1 span { white-space: normal }
}
