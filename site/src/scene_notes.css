.threads-of-notes { display: grid; gap: .5rem }
.thread { display: grid; gap: .3rem; padding: .75rem .9rem .5rem; border: 1px solid var(--border); border-radius: var(--radius); background: var(--card) }
h3 { margin: 0; font-size: 1rem; text-wrap: wrap }
