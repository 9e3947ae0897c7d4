.cast-picker { display: flex; flex-flow: row wrap; gap: .4rem }
.cast-picker label { padding: .3rem .75rem .3rem .55rem; border: 1px solid var(--border); border-radius: 1rem; cursor: pointer }
.cast-picker label:has(:checked) { border-color: var(--ring); background: var(--selected) }
