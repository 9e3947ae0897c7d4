.notes:not(:empty) { display: grid; gap: .4rem; margin: .25rem 0 0; padding: 0; list-style: none }
.note { display: flex; align-items: start; padding: .45rem .35rem .5rem .7rem; border-radius: var(--radius); background: light-dark(#fbf3dc, #332c1b) }
.note > div { flex: 1; min-width: 0 }
.note small { color: var(--muted-foreground) }
.note p { margin: 0; white-space: pre-line }
.add-note { justify-self: start; margin-inline-start: -.5rem; color: var(--primary-text) }
textarea { width: 100% }
