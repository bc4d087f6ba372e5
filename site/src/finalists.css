.star { position: relative; z-index: 1 }
.star[aria-pressed="true"] { background: none; color: var(--primary-text) }
.star[aria-pressed="true"] :global(svg) { fill: currentColor }
