.allowed { --tone: var(--primary-text) }
.refused { --tone: var(--destructive) }
.unsettled { --tone: var(--muted-foreground) }

section {
  display: grid;
  gap: 0.75rem;
  padding: 1.25rem;
  border: 1px solid var(--border);
  border-top: 4px solid var(--tone);
}
h2 { flex-wrap: nowrap; margin: 0; color: var(--tone); overflow-wrap: anywhere }
.count { flex: none; font-size: 1.5rem }
li a { color: inherit; font-weight: 600; text-decoration: none }
li a:hover { text-decoration: underline }
li .badge { width: fit-content; margin-top: 0.25rem }
li small { white-space: normal; overflow-wrap: anywhere }
