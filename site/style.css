@import "stet/look";

/* The green of a tea field, on warm paper. */
@palette { color: #2f6b3a; gray: warm }

/* The Tamil and Sinhala fonts are those that Android, Windows and Apple's devices come with. */
:root {
  --font-size: 16px;
  --radius: 12px;
  --font-sans: system-ui, "Noto Sans Tamil", "Noto Sans Sinhala", "Nirmala UI", "Tamil Sangam MN",
    "Sinhala Sangam MN", sans-serif;
}

/* How far down something that sticks has to stay, so that neither the notices of unsaved nos nor
   a phone's top bar hides it. */
:root { --notices-height: 0px; --covered-top: var(--notices-height); scroll-padding-top: var(--covered-top) }
@media (max-width: 48rem) { :root { --covered-top: calc(var(--notices-height) + 3.25rem) } }

.signed-out { visibility: hidden }
.sign-in-again { width: 26rem }
.sign-in-again[open] { display: grid; gap: 1rem }
.sign-in-again::backdrop { background: var(--background) }

.stats { grid-template-columns: repeat(3, minmax(0, 1fr)); margin-bottom: 0.5rem }
.stats > div { display: flex; flex-direction: column; justify-content: space-between }
.card > p { margin: 0 }
.columns { align-items: start }
main > header :is(button, .button) { max-width: 100%; height: auto; white-space: normal }
.back { display: inline-flex; align-items: center; gap: 0.35rem; margin-bottom: 0.5rem; text-decoration: none }

/* Both scripts have marks above and below the line. */
:lang(ta), :lang(si) { letter-spacing: 0 }
body [lang] { line-height: 1.7 }

/* The words that were read to a parent. */
.heard {
  max-width: none;
  margin: 0;
  padding: 0.75rem 1rem;
  border-radius: var(--radius);
  background: var(--muted);
  white-space: pre-line;
  overflow-wrap: anywhere;
}

@media print {
  .screen-only, .back { display: none }
  article { break-inside: avoid }
}
