form { max-width: none }
fieldset, .pair { display: grid; gap: 0.5rem }
.pair { grid-template-columns: repeat(auto-fit, minmax(12rem, 1fr)) }
legend { font-weight: 400; color: var(--muted-foreground) }
button { min-height: 2.75rem }

.choice {
  --spoken-size: 1.1rem;
  display: flex;
  align-items: center;
  gap: 0.75rem;
  width: auto;
  min-height: 3rem;
  padding: 0.5rem 1rem;
  border: 1px solid var(--border);
  border-radius: var(--radius);
  cursor: pointer;
}
.choice:hover { background: var(--muted) }
.choice:has(:checked) { border-color: var(--primary); box-shadow: 0 0 0 1px var(--primary) }
