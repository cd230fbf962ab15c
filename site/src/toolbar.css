.tools { display: flex }
.tool { padding-inline: 0.55rem; font: 0.8125rem var(--font-label); color: inherit }
.tool:hover { background: #ffffff22 }
.tool:focus-visible { outline-color: currentColor }
.leaf { width: min(40rem, 100vw - 1rem); max-width: none; color: var(--ink); background: var(--paper) }
.leaf :global(tr) { --row-background: var(--paper) }
.broad { --card: var(--paper); --background: var(--paper); width: min(62rem, 100vw - 1rem) }
h2 { margin: 0; font-size: 1.8rem; font-style: italic }

/* On a small screen, only a screen reader gets the buttons' words. */
@media (max-width: 66rem) {
  .tool span { position: absolute; width: 1px; height: 1px; overflow: hidden; clip-path: inset(50%) }
}
