/* These are at the top, since Stet's own notices of an outage cover the foot of the window. */
.unsaved-nos { position: sticky; top: 0; z-index: 50; max-height: 45dvh; overflow-y: auto }

.unsaved-no {
  display: flex;
  flex-wrap: wrap;
  align-items: center;
  justify-content: space-between;
  gap: 0.5rem 1rem;
  margin: 0;
  padding: 0.5rem 1rem;
  border-bottom: 2px solid var(--destructive);
  background: color-mix(in srgb, var(--destructive) 12%, var(--background));
  overflow-wrap: anywhere;
}
.whose { max-width: none; margin: 0 }
button { height: auto; min-height: 2.5rem; white-space: normal }
