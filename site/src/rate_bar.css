.rate { display: grid; grid-template-columns: 1fr minmax(4rem, max-content); align-items: center; gap: 0.15rem 0.75rem }
.row { grid-column: 1 / -1 }
.percent { font-size: 1.15rem; font-variant-numeric: tabular-nums; text-align: end; white-space: nowrap }
.track { height: 0.75rem; overflow: hidden; border-radius: 1rem; background: var(--muted) }
.bar { height: 100%; background: var(--muted-foreground); print-color-adjust: exact }
.high .bar { background: #d9822b }
