.entrance { display: grid; grid-template-columns: 1fr 1fr; min-height: 100dvh }
.entrance main { align-self: center; justify-self: center; width: min(26rem, 100%); padding: 1.5rem }

/* The rings are the terraces of two hills. */
.entrance aside {
  display: grid;
  align-content: center;
  gap: 1rem;
  padding: 2rem clamp(1.5rem, 6vw, 6rem) 22vh;
  color: #fff;
  background:
    radial-gradient(70% 30% at 15% 105%, #5a9a55 40%, #4d8c4b 0 60%, #428043 0 80%, #38743d 0 99.6%, #0000),
    radial-gradient(75% 40% at 95% 105%, #38743d 40%, #316a38 0 60%, #2b6134 0 80%, #255830 0 99.6%, #0000),
    #1c4727;
}
.entrance aside :global(svg) { width: 3rem; height: 3rem; color: #c5e3a4 }
.entrance strong { font-size: clamp(1.6rem, 3vw, 2.5rem); line-height: 1.25 }
.entrance aside p { max-width: 26rem; font-size: 1.15rem; color: #e2efd6 }

@media (max-width: 48rem) {
  .entrance { grid-template: auto 1fr / 1fr }
  .entrance aside { padding-bottom: 5rem }
  .entrance main { align-self: start }
}

.brand { font-size: 1rem; white-space: normal; line-height: 1.2 }

.shell > header { top: var(--notices-height); max-height: calc(100dvh - var(--notices-height)) }
