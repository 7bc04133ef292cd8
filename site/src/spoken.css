.spoken { display: grid; gap: 0.15rem; white-space: pre-line; overflow-wrap: anywhere; color: var(--foreground) }
.spoken > [lang] { font-size: var(--spoken-size, 1.35rem) }
.latin { font-size: 1.05rem; font-weight: 400; color: var(--primary-text) }
