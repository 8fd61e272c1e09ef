.heading > :global(svg) { color: var(--track) }

.endings { display: grid; grid-template-columns: auto 1fr; gap: 0.5rem 0.8rem; margin: 0; padding-top: 0.8rem; border-top: 1px solid var(--border); font-size: 0.85rem }
.endings dt, .endings dd { margin: 0; overflow-wrap: anywhere }
.endings .hint + .hint { margin-top: 0.35rem }
