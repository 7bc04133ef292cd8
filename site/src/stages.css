.badge { font-size: 0.875rem }
.long { height: auto; white-space: normal }
.mark { flex: none; justify-content: center; width: 1.75rem; height: 1.75rem; padding: 0; border-radius: 50% }
.mark :global(svg) { width: 1rem; height: 1rem; stroke-width: 2.5 }
