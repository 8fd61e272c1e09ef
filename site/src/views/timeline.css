.timeline { overflow: clip }
.scroller { overflow-x: auto; scroll-padding-left: var(--lane-head) }
.lanes { position: relative; min-width: 50rem; isolation: isolate }

.divider { height: 1.75rem }
.divider, .divider .lane-head { background: color-mix(in srgb, var(--paper) 60%, var(--panel)) }

.ruler { position: relative; overflow: clip }

.ruler span {
  position: absolute;
  bottom: 0;
  margin-left: -1px;
  padding: 0 0 0.2rem 0.3rem;
  border-left: 1px solid var(--border);
  color: var(--muted-foreground);
  font-size: 0.7rem;
  white-space: nowrap;
}

.legend { display: flex; gap: 1.1rem; margin: 0; padding: 0 0.5rem; color: var(--muted-foreground); font-size: 0.7rem }
.legend li { display: flex; align-items: center; gap: 0.35rem; margin: 0 }
.legend li::before { content: ""; width: 1.1rem; height: 0.65rem; border-radius: 2px }
.legend .key-spoken::before { background: var(--muted-foreground) }
.legend .key-waiting::before { height: 0; border-top: 2px dotted }
.legend .key-stale::before { background: repeating-linear-gradient(135deg, var(--stale) 0 2px, transparent 0 4px) }
.legend .key-lost::before { width: 3px; background: var(--lost) }
