.welcome { display: grid; min-height: 100dvh; padding: 0 }
.welcome > section { display: grid; align-content: center; gap: 1.25rem; padding: clamp(1.5rem, 6vw, 5rem) }
.curtain {
  background:
    radial-gradient(ellipse at 30% 45%, #f2c66d22, transparent 60%),
    repeating-linear-gradient(90deg, var(--curtain) 0, #3d1222 2.25rem, var(--curtain) 4.5rem);
}
.curtain :global(svg) { width: 3rem; height: 3rem; color: var(--limelight) }
h1 { font-size: clamp(2rem, 4.5vw, 3.5rem); line-height: 1.05 }
p { max-width: 32rem; font-size: 1.15rem }
ul { display: grid; gap: .5rem; padding-inline-start: 1.1rem; list-style: disc; color: var(--muted-foreground) }
li::marker { color: var(--limelight) }

@media (min-width: 56rem) {
  .welcome { grid-template-columns: 6fr 5fr }
}
