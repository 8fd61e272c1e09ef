.followed, .followed .lane-head { background: color-mix(in srgb, #ffdd57 14%, var(--panel)) }

.speed :global(svg) { grid-area: 1 / 2 / 3; margin-right: 0.4rem }
.speed { display: grid; flex: 1; grid-template-columns: 1fr auto; align-items: center; gap: 0; padding-block: 0.2rem; text-align: left; font-size: 0.8rem; line-height: 1.3 }
.speed small { grid-column: 1; color: var(--muted-foreground); font-size: 0.7rem }

.speech { min-height: 3rem; cursor: ew-resize }
.speech span { position: absolute; overflow: hidden; text-overflow: ellipsis; white-space: nowrap }

.utterance {
  top: 0.3rem;
  height: 1.5rem;
  border-radius: 5px;
  background: var(--track);
  box-shadow: inset -1px 0 var(--panel);
  color: var(--panel);
  line-height: 1.5rem;
  text-indent: min(0.35rem, 15%);
}

.utterance.track-typing { text-overflow: clip }

.utterance.stale {
  background: repeating-linear-gradient(135deg, var(--stale) 0 5px, color-mix(in srgb, var(--stale) 80%, var(--panel)) 0 10px);
}

.utterance.cut { min-width: 2px; border-radius: 5px 0 0 5px; box-shadow: inset -3px 0 var(--lost), inset -5px 0 var(--panel) }

.wait { top: 1.8rem; height: 0.6rem; border: 2px dotted var(--track); border-top: 0; border-left: 0; border-radius: 0 0 6px }
.wait.in-vain { border-color: var(--lost); border-right: 0; border-radius: 0 }

.loss {
  top: 1.8rem;
  margin-left: -3px;
  padding-inline: 0.25rem;
  border-left: 3px solid var(--lost);
  background: color-mix(in srgb, var(--lost) 10%, var(--panel));
  color: var(--lost);
  font-size: 0.7rem;
  line-height: 1.05rem;
}
