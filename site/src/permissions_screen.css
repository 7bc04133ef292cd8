.allowed { --tone: var(--primary-text) }
.refused { --tone: var(--destructive) }
.unsettled { --tone: var(--muted-foreground) }

.section-bar { position: sticky; top: var(--covered-top); z-index: 1; background: var(--background) }
.section-bar h2 { padding: 0.75rem 0; font-size: 1.35rem }
.columns { margin-top: 0 }

/* A name that's too long for its tab is cut short there, since the heading has all of it. */
.section-bar span { max-width: min(24rem, 70vw); overflow: hidden; text-overflow: ellipsis; scroll-margin-inline: 2rem }

section {
  display: grid;
  gap: 0.75rem;
  padding: 1.25rem;
  border: 1px solid var(--border);
  border-top: 4px solid var(--tone);
}
h2 { flex-wrap: nowrap; margin: 0; color: var(--tone); overflow-wrap: anywhere }
.count { flex: none; font-size: 1.5rem }
li a { color: inherit; font-weight: 600; text-decoration: none }
li a:hover { text-decoration: underline }
li .badge { width: fit-content; margin-top: 0.25rem }
li small { white-space: normal; overflow-wrap: anywhere }
