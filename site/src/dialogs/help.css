ol { display: grid; grid-template-columns: repeat(auto-fit, minmax(min(18rem, 100%), 1fr)); gap: 14px 32px; margin: 0; padding: 0 }
li { display: grid; grid-template-columns: auto 1fr; gap: 12px; margin: 0 }
li :global(svg) { width: 20px; height: 20px; color: var(--primary-text) }
.stack :global(dl.shortcuts) { display: block; columns: 14rem; column-gap: 32px; font-size: 13px }
.stack :global(dl.shortcuts > *) { break-inside: avoid }
