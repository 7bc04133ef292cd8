@import "stet/look";

/* The green of a tea field, on warm paper. */
@palette { color: #2f6b3a; gray: warm }

/* The Tamil and Sinhala fonts are those that Android, Windows and Apple's devices come with. */
:root {
  --font-size: 16px;
  --radius: 12px;
  --font-sans: system-ui, "Noto Sans Tamil", "Noto Sans Sinhala", "Nirmala UI", "Tamil Sangam MN",
    "Sinhala Sangam MN", sans-serif;
}

.signed-out { visibility: hidden }
.sign-in-again { width: 26rem }
.sign-in-again[open] { display: grid; gap: 1rem }
.sign-in-again::backdrop { background: var(--background) }

.columns { align-items: start }
