.gaps { --gap: .25rem }
header { align-items: start; justify-content: space-between; min-height: 3.75rem; margin: 0 }
ol { display: grid; gap: .6rem; margin: 0; padding: 0; list-style: none }
.gap {
  display: grid; gap: .3rem; padding: .75rem .9rem .5rem;
  border: 1px solid var(--border); border-inline-start: 3px solid var(--destructive); border-radius: var(--radius); background: var(--card);
}
.where { justify-self: start; font-size: .85rem }
.gap > * { margin: 0 }
h3 { font-size: 1rem; text-wrap: wrap }
.why { color: var(--muted-foreground) }
