.stars { display: inline-flex; gap: 0.05em; vertical-align: -0.12em }
.stars :global(svg) { width: 1em; height: 1em; color: #a79d8c }
.stars .earned { color: var(--ink); fill: var(--paint) }
