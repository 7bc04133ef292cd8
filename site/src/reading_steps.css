h2 { display: flex; align-items: center; gap: 0.6rem; font-size: 1rem; color: var(--primary-text) }

.step {
  display: grid;
  flex: none;
  place-items: center;
  width: 1.75rem;
  height: 1.75rem;
  border-radius: 50%;
  background: var(--primary);
  color: var(--primary-foreground);
}

/* This fills the room that the replies had, with its words where their button was. */
.success { flex: 1; flex-direction: column; align-items: center; justify-content: end; gap: 0.25rem; text-align: center }

/* Yes and no look alike, so that neither seems to be the expected answer. */
.answers { display: grid; grid-template-columns: repeat(2, minmax(0, 1fr)); gap: 0.75rem }
.answers button {
  height: auto;
  min-height: 3.5rem;
  padding-inline: 0.5rem;
  font-size: 1.1rem;
  white-space: normal;
  overflow-wrap: anywhere;
}
.answers button:enabled { border: 2px solid var(--primary) }
