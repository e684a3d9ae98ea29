.star { background: none; color: var(--muted-foreground) }
.star[aria-pressed=true] :global(svg) { color: light-dark(#b57f00, var(--yellow)); fill: var(--yellow) }
.tick-button { border: 1px solid var(--ready-edge); background: var(--background) }
.park-links { font-size: 0.9rem }
