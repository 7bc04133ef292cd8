.timeline { margin: 0; padding: 0; list-style: none; font-size: 0.9rem; overflow-wrap: anywhere }
.reading h3 { margin: 0 0 0.35rem; font-size: 0.9rem; overflow-wrap: anywhere }
.ended { font-weight: 600 }

li {
  position: relative;
  display: flex;
  flex-wrap: wrap;
  gap: 0 1rem;
  margin: 0;
  padding: 0 0 0.5rem 1.25rem;
}
li > div { flex: 1 1 18rem }
li:last-child { padding-bottom: 0 }

/* Each event has a dot, and a line down to the next. */
li::before, li:not(:last-child)::after { content: ""; position: absolute }
li::before { top: 0.5em; left: 0; width: 7px; height: 7px; border-radius: 50%; background: var(--primary) }
li::after { top: 1.3em; bottom: -0.2em; left: 3px; width: 1px; background: var(--border) }
