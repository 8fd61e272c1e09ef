.report { --background: var(--panel); display: grid; grid-template-columns: minmax(0, 1fr); gap: 0.6rem; padding: 0.85rem }

.row { column-gap: 1.2rem }
.message { display: flex; align-items: center; gap: 0.5rem; min-width: 10rem; white-space: normal; overflow-wrap: anywhere }
.message :global(svg) { flex: none; color: var(--track) }
.sent { white-space: nowrap }

.ending { display: grid; justify-items: start; gap: 0; max-width: 18rem; text-align: left; white-space: normal }
.ending small { color: var(--muted-foreground); font-size: 0.75rem }
.ending:hover small { text-decoration: underline }
.ending + .ending { margin-top: 0.35rem }
.remark { max-width: 18rem; margin: 0.2rem 0 0; color: var(--muted-foreground); font-size: 0.75rem; white-space: normal }
