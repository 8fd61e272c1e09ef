.outcome { display: inline-flex; align-items: center; gap: 0.3rem; font-weight: 600 }
.outcome :global(svg) { flex: none }
.is-heard, .is-late { color: var(--good) }
.is-stale { color: var(--stale) }
.is-cut, .is-dropped, .is-unread { color: var(--lost) }
