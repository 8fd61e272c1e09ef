.timeline { overflow: clip }
.scroller { overflow-x: auto; scroll-padding-left: var(--lane-head) }
.lanes { position: relative; width: calc(var(--zoom) * max(100%, 46rem)); isolation: isolate }

.divider { height: 1.75rem }
.divider, .divider .lane-head { background: color-mix(in srgb, var(--paper) 60%, var(--panel)) }

.ruler { position: relative; overflow: clip }

.ruler span {
  position: absolute;
  bottom: 0;
  margin-left: -1px;
  padding: 0 0 0.2rem 0.3rem;
  border-left: 1px solid var(--border);
  color: var(--muted-foreground);
  font-size: 0.7rem;
  white-space: nowrap;
}

.legend { display: flex; gap: 1.1rem; margin: 0; padding: 0 0.5rem; color: var(--muted-foreground); font-size: 0.7rem }
.legend li { display: flex; align-items: center; gap: 0.35rem; margin: 0 }
.legend li::before { content: ""; width: 1.1rem; height: 0.65rem; border-radius: 2px }
.legend .key-spoken::before { background: var(--muted-foreground) }
.legend .key-waiting::before { height: 0; border-top: 2px dotted }
.legend .key-stale::before { background: repeating-linear-gradient(135deg, var(--stale) 0 2px, transparent 0 4px) }
.legend .key-lost::before { width: 3px; background: var(--lost) }

.controls { justify-content: space-between; padding: 0.4rem 0.85rem }
.zoom { display: flex }

/* The slider lies unseen over the ruler, and the playhead stands in for its thumb. */
.scrubber { position: absolute; inset: 0; width: 100%; height: 100%; margin: 0; padding: 0; appearance: none; opacity: 0; cursor: ew-resize }
.scrubber::-webkit-slider-thumb { width: 1px; height: 1.75rem; border: 0; appearance: none }
.scrubber::-moz-range-thumb { width: 1px; border: 0 }

.playhead-range { position: absolute; inset: 0 0 0 var(--lane-head); z-index: 2; overflow: clip; pointer-events: none }
.playhead { position: absolute; inset-block: 0; width: 0; outline: 1px solid var(--foreground) }

.playhead::before {
  content: "";
  position: absolute;
  top: 2px;
  left: -7px;
  width: 14px;
  height: 18px;
  border: 2px solid var(--foreground);
  border-radius: 3px 3px 8px 8px;
  background: #ffdd57;
}

.lanes:has(.scrubber:focus-visible) .playhead::before { outline: 3px solid var(--primary-text); outline-offset: 1px }
