.field-editor { display: grid; grid-template-columns: minmax(0, 1fr) 6.5rem auto; align-items: start; gap: 0.35rem }
.field-editor button { align-self: end }
.field-editor > :global(:last-child) { grid-column: 1 / 3 }
