.beats { display: flex; flex-direction: column; gap: .5rem; margin: 0; padding: 0; list-style: none }
.beats > :global(li) {
  display: flex; align-items: start; gap: .25rem; padding: .6rem;
  border: 1px solid var(--border); border-radius: var(--radius); background: var(--card);
}
.beat { display: flex; flex: 1; align-items: start; gap: .25rem; min-width: 0 }
.beat > :global(svg) { margin: .35rem .4rem 0 .15rem; color: var(--muted-foreground) }
.beat > div { display: grid; flex: 1; gap: .2rem; padding-top: .2rem }
.beat-buttons { display: flex; gap: .25rem }
.beat p { margin: 0 }
.beats > :global(li):has(.has-gap) { border-inline-start: 3px solid var(--destructive) }
.direction b { font-family: var(--font-heading); font-style: italic; font-weight: 500 }
.beats > :global(li):has(.direction) { padding-block: .3rem; border-style: dashed; background: var(--background) }
.hearing { color: var(--muted-foreground); font-size: .85rem }

/* On a phone a moment's buttons are in a column, which leaves room for its words. */
@media (max-width: 44rem) {
  .beat:not(.direction) .beat-buttons { flex-direction: column }
}
