.play { min-width: 6rem }
.clock { min-width: 4.5rem; font-size: 1.1rem; font-weight: 600; font-variant-numeric: tabular-nums }
