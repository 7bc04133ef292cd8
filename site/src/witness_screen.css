article {
  display: grid;
  grid-template-columns: minmax(0, 1fr) 16rem;
  align-items: center;
  gap: 0.75rem 2rem;
  margin: 0;
  padding-top: 1rem;
  border-top: 1px solid var(--border);
}

.buttons { display: grid; gap: 0.25rem }
.buttons :global(button), .all { height: auto; min-height: 2.75rem; white-space: normal }

@media (max-width: 48rem) {
  article { grid-template-columns: minmax(0, 1fr) }
}
