.track-name { display: flex; align-items: center; gap: 0.45rem; font-size: 0.8rem; line-height: 1.15 }
.track-name :global(svg) { flex: none; color: var(--track) }

.cues { min-height: calc(var(--rows) * 1.8rem + 0.4rem) }

.clip {
  position: absolute;
  top: calc(var(--row) * 1.8rem + 0.3rem);
  display: flex;
  align-items: center;
  gap: 0.35rem;
  height: 1.6rem;
  min-height: 0;
  cursor: grab;
  touch-action: pan-y;
  justify-content: start;
  padding-inline: 0.35rem;
  overflow: clip;
  border: 1px solid color-mix(in srgb, var(--track) 40%, var(--panel));
  border-left: 3px solid var(--track);
  border-radius: 2px 6px 6px 2px;
  background: color-mix(in srgb, var(--track) 13%, var(--panel));
}

.tie { display: flex; flex: none; color: var(--track) }
.words { overflow: hidden; text-overflow: ellipsis; white-space: nowrap }

.clip:hover { border-color: var(--track) }
.clip[aria-pressed="true"] { outline: 2px solid var(--track); background: color-mix(in srgb, var(--track) 24%, var(--panel)) }
.clip:focus-visible { outline: 2px solid var(--foreground); outline-offset: 1px }

.grip { position: absolute; inset: 0 0 0 auto; width: min(0.6rem, 35%); cursor: col-resize }
.grip::after { content: ""; position: absolute; inset: 0.35rem 0.2rem 0.35rem auto; border-left: 3px double var(--track); opacity: 0.6 }
