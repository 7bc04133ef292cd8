/* The look's own way, a fade, takes seconds to draw on a list of thousands. */
button { transition: none }
button[aria-disabled="true"] { opacity: 1; color: color-mix(in srgb, var(--foreground) 35%, transparent) }
button.primary[aria-disabled="true"] { background: var(--muted) }
