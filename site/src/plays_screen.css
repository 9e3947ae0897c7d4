.playbills { display: grid; grid-template-columns: repeat(auto-fill, minmax(16rem, 1fr)); gap: 1rem; padding: 0; list-style: none }
.playbill { position: relative; display: flex; flex-direction: column; gap: .35rem; min-height: 10rem; border-top: 4px solid var(--primary) }
.playbill h2 { font-size: 1.5rem; overflow-wrap: anywhere }
.playbill:hover { border-color: var(--ring) }
.playbill h2 a { color: inherit; text-decoration: none }
.playbill h2 a::after { content: ""; position: absolute; inset: 0 }
.playbill > .row { margin-top: auto }
.playbill > :is(h2, .byline) { margin: 0 }
.invitation { padding-block: .75rem; border-inline-start: 4px solid var(--limelight) }
