section.verdict {
  --tone: var(--muted-foreground);
  display: flex;
  flex-wrap: wrap;
  align-items: center;
  gap: 0.5rem;
  padding: 0.5rem 0.85rem;
  border-color: color-mix(in srgb, var(--tone) 35%, var(--panel));
  background: color-mix(in srgb, var(--tone) 7%, var(--panel));

  &.failed { --tone: var(--lost) }
  &.passed { --tone: var(--good) }
}

.summary { display: grid; flex: 1 1 24rem; grid-template-columns: auto 1fr; align-items: center; column-gap: 0.7rem }
.summary > :global(svg) { grid-row: span 2; width: 1.6rem; height: 1.6rem; color: var(--tone) }
strong { color: var(--tone) }
p { margin: 0; font-size: 0.85rem; overflow-wrap: anywhere }
.relies-on-focus { display: block; font-weight: 600 }
.caveat { grid-column: 1 / -1; margin-top: 0.4rem }
button { border: 1px solid color-mix(in srgb, var(--tone) 35%, var(--panel)); background: var(--panel) }
button:hover { border-color: var(--tone) }
