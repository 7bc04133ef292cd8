.sitting { display: grid; grid-template-columns: 16rem minmax(0, 1fr); align-items: start; gap: 1rem 2rem }
.outcome { font-size: 1.25rem }
.wraps { max-width: 100%; height: auto; min-height: 2.75rem; white-space: normal; overflow-wrap: anywhere }

nav { position: sticky; top: calc(var(--covered-top) + 5rem); display: grid; gap: 0.25rem }
nav a {
  display: flex;
  align-items: center;
  gap: 0.6rem;
  padding: 0.5rem;
  border-radius: var(--radius);
  color: inherit;
  text-decoration: none;
  overflow-wrap: anywhere;
}
nav a:hover { background: var(--muted) }
nav a[aria-current] { box-shadow: inset 0 0 0 2px var(--primary); font-weight: 600 }

@media (max-width: 48rem) {
  .sitting { grid-template-columns: minmax(0, 1fr) }
  nav { position: static; display: flex; flex-wrap: wrap }
}
