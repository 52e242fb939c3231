@import "stet/look";

@palette { color: #3556c8; gray: cool }

:root {
  --font-size: 14px;
  --canvas: light-dark(#f8f9fb, #14161b);
  --wire: light-dark(#98a1b2, #667085);

  /* Orange is kept for one meaning, which is that a wire crosses the network. */
  --cut: light-dark(#e2610e, #f5924e);
  --cut-text: light-dark(#ad4400, #f9b183);
}

.app { height: 100dvh }
