/* The sections go beside the words only if that leaves them room. This goes by the screen's own
   width, since the app's menu takes some of the window's. */
.sitting { container-type: inline-size; display: flex; flex-wrap: wrap; align-items: start; gap: 1rem 2rem }
.sitting > * { flex: 1 1 100%; min-width: 0 }
@container (min-width: 44rem) {
  .sitting > nav { position: sticky; top: calc(var(--covered-top) + 5rem); flex: 0 0 16rem; display: grid }
  .sitting > .stack { flex-basis: 0 }
}

hgroup, strong, .alert { overflow-wrap: anywhere }
.outcome { font-size: 1.25rem }
button, .button { max-width: 100%; height: auto; white-space: normal; overflow-wrap: anywhere }
.wraps { min-height: 2.75rem }

nav { display: flex; flex-wrap: wrap; gap: 0.25rem }
nav a {
  display: flex;
  align-items: center;
  gap: 0.6rem;
  padding: 0.5rem;
  border-radius: var(--radius);
  color: inherit;
  text-decoration: none;
  overflow-wrap: anywhere;
}
nav a:hover { background: var(--muted) }
nav a[aria-current] { box-shadow: inset 0 0 0 2px var(--primary); font-weight: 600 }
