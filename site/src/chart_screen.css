.secret-tabs { flex-wrap: wrap; row-gap: 0; max-height: 8.25rem; overflow-y: auto; scrollbar-width: thin }

.chart { max-height: 72dvh; margin-inline: 0; padding-inline: 0; border: 1px solid var(--border); border-radius: var(--radius); background: var(--card); --row-background: var(--card) }
.chart :global(:is(td, th)) { padding: 0; overflow-wrap: normal }
.chart :global(:is(td, th):first-child) { padding-inline: 1rem }
.chart b { display: block; padding-block: .3rem; line-height: 1.2; overflow-wrap: anywhere }
.chart :global(tr):has(.audience) { --row-background: var(--secondary) }
th { width: 6rem; background: var(--card); vertical-align: top }
th:first-child { width: 9.5rem }
th .scene-link { display: grid; justify-items: center; gap: .3rem; padding: .75rem .25rem; font-size: .8rem; font-weight: 500; white-space: normal }
.scene-title { display: -webkit-box; -webkit-box-orient: vertical; -webkit-line-clamp: 3; overflow: hidden; color: var(--muted-foreground); line-height: 1.2; text-align: center; overflow-wrap: anywhere }

/* The line runs through the scenes in which someone knows, and begins at the one where they learn. */
.mark { --known: light-dark(#1d7a73, #5cc8bd); position: relative; display: flex; align-items: center; justify-content: center; height: 2.9rem }
.mark:is(.knows, .learns, .overhears)::before { content: ""; position: absolute; inset: calc(50% - 2px) 0; background: var(--known) }
.mark:is(.learns, .overhears)::before { inset-inline-start: 50% }
.mark.behind { background: color-mix(in srgb, var(--warning-mark) 20%, transparent) }
.dot { position: relative; display: grid; place-content: center; width: .9rem; height: .9rem; border: 2px solid var(--input); border-radius: 50%; background: var(--card); color: var(--card) }
.knows .dot, .dot.lesson { border-color: var(--known); background: var(--known) }
.dot.lesson, .dot.missed, .dot.gap { flex: none; width: 1.6rem; height: 1.6rem }
.dot.missed { border-color: var(--muted-foreground); border-style: dashed; color: var(--foreground) }
.gap + .dot { margin-inline-start: -.25rem }
.dot.gap { border-color: var(--destructive); background: var(--destructive); font-weight: 700 }

.legend { display: flex; flex-wrap: wrap; gap: .25rem 1.25rem; margin: 1rem 0 0; padding: 0; color: var(--muted-foreground); font-size: .85rem; list-style: none }
.legend li { display: flex; align-items: center; gap: .4rem }
.legend .mark { width: 2.25rem; height: 2rem }

/* On a phone a scene goes by its number alone, so that more of them fit. */
@media (max-width: 44rem) {
  .secret-tabs { flex-wrap: nowrap; overflow-x: auto; white-space: nowrap }
  th { width: 3rem }
  th:first-child { width: 6.5rem }
  .chart :global(:is(td, th):first-child) { padding-inline: .5rem 0; font-size: .85rem }
  .scene-title { position: absolute; width: 1px; height: 1px; overflow: hidden; clip-path: inset(50%) }
}
