.neighbors { --gap: 1rem }
.neighbors a { display: inline-flex; align-items: center; gap: .25rem; color: var(--muted-foreground); text-decoration: none }
.neighbors a:hover { color: var(--primary-text) }
.about { display: grid; gap: .5rem; margin-top: 1rem }
.summary { max-width: 46rem; font-family: var(--font-heading); font-size: 1.15rem; font-style: italic; white-space: pre-line }
.about > * { margin: 0 }
