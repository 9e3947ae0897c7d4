/* The threads only line up with the rows because both have these fixed heights. */
.timeline, .threads { --heading-height: 3.75rem; --row-height: 4.25rem }
hgroup { height: var(--heading-height); margin: 0 }
.tiles { display: flex; flex-direction: column; gap: 0; margin: 0; padding: 0; list-style: none }
.tiles > :global(li) {
  display: flex; align-items: center; gap: .15rem;
  height: calc(var(--row-height) - .5rem); margin-block: .25rem; padding: 0 .6rem 0 .25rem;
  border: 1px solid var(--border); border-radius: var(--radius); background: var(--card);
}
.tiles.fixed > li { padding-inline-start: .6rem }

.tile { display: flex; flex: 1; align-items: center; gap: .6rem; min-width: 0 }
.tile > div { display: grid; flex: 1; min-width: 0 }
.tile > div > * { overflow: hidden; text-overflow: ellipsis; white-space: nowrap }
.tile a { justify-self: start; max-width: 100%; color: inherit; font-weight: 600; text-decoration: none }
.tile a:hover { color: var(--primary-text); text-decoration: underline }
.tile small { color: var(--muted-foreground) }
.offstage { display: flex; flex: none }
.counts { display: grid; flex: none; justify-items: end; gap: .1rem }
.counts:empty { display: none }
.note-count { display: flex; align-items: center; gap: .15rem; color: var(--muted-foreground); font-size: .8rem }
.tile em { color: var(--flashback); font-style: normal }

.threads { width: 100%; height: calc(var(--rows) * var(--row-height)); margin-top: var(--heading-height) }
.threads path { fill: none; stroke: var(--input); stroke-width: 1.25; vector-effect: non-scaling-stroke; opacity: .6 }
.threads .flashback { stroke: var(--flashback); stroke-width: 2.25; opacity: 1 }

@media (max-width: 44rem) {
  .threads { display: none }
}
