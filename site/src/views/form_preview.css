.preview { display: flex; flex-direction: column; gap: 0.6rem; padding: 0.85rem }

.frame {
  display: flex;
  flex: 1;
  flex-direction: column;
  min-height: 0;
  overflow: clip;
  border: 1px solid var(--border);
  border-radius: 6px;
  overflow-wrap: anywhere;

  > :focus-visible { outline-offset: -2px }
}

.sheet { position: relative; display: flex; flex: 1; flex-direction: column; gap: 0.6rem; padding-bottom: 0.3rem; overflow: auto }

h3 { margin: 0; padding: 0.45rem 0.9rem; border-bottom: 4px solid #3d7ac4; background: #161b26; color: #fff; font-size: 1rem }

.mock-field { display: grid; justify-items: start; gap: 0.25rem; padding-inline: 0.9rem; line-height: 1.3 }
.mock-text { width: min(16rem, 100%); min-height: 1.9rem; padding: 0.15rem 0.4rem; border: 2px solid; white-space: pre-wrap }
.mock-button { padding: 0.3rem 0.8rem; border-bottom: 2px solid #0b3d20; background: #17693a; color: #fff; font-weight: 600 }
.mock-link { color: var(--primary-text); text-decoration: underline }

.has-focus { outline: 3px solid #ffcf1f }
.mock-text.has-focus::after { content: ""; margin-left: 1px; border-left: 2px solid }

/* A reversed column starts scrolled to its end, where the newest is. */
.foot:not([hidden]) { display: flex; flex-direction: column-reverse; max-height: 40%; overflow: auto; border-top: 1px solid var(--border) }
.foot > div { display: grid; gap: 0.25rem; padding: 0.4rem 0.9rem }

.update {
  display: flex;
  align-items: center;
  gap: 0.4rem;
  margin: 0;
  padding: 0.2rem 0.5rem;
  border-radius: 4px;
  background: color-mix(in srgb, var(--track) 12%, var(--panel));
  font-size: 0.85rem;
}

.update :global(svg) { flex: none; color: var(--track) }
