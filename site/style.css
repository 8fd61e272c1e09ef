@import "stet/look";

@palette { color: #2b4a7a; gray: warm; buttons: ink }

/* Each view's own styles are beside it in src/views. These are the ones that views share. */
:root {
  --font-size: 14px;
  --radius: 8px;
  --paper: light-dark(#f4f1ea, #131417);
  --panel: light-dark(#fff, #1d1f24);
  --font-speech: "Iowan Old Style", Charter, Georgia, "Liberation Serif", serif;
  --lane-head: 11rem;
  --good: light-dark(#17693a, #74d49a);
  --lost: light-dark(#c01b2e, #ff8d96);
  --stale: light-dark(#7636b8, #cfa6ff);
}

html, body { background: var(--paper) }

.track-focus { --track: light-dark(#2459c4, #8fb5ff) }
.track-typing { --track: light-dark(#5b6270, #b4bbc9) }
.track-notice { --track: light-dark(#08726b, #5fd4c8) }
.track-alert { --track: light-dark(#a85200, #ffb45e) }

.app { max-width: 110rem; margin-inline: auto; padding: 0 1.25rem 2rem }

.masthead {
  display: flex;
  flex-wrap: wrap;
  align-items: center;
  gap: 0.4rem 0.75rem;
  padding-block: 0.7rem;

  h1 { margin: 0; font: 700 1.5rem/1.2 var(--font-speech) }
  > p { margin: 0; color: var(--muted-foreground) }
}

.logo {
  display: grid;
  place-items: center;
  width: 2rem;
  height: 2rem;
  border-radius: 50%;
  background: #ffdd57;
  color: #161b26;
}

.workspace { display: grid; grid-template-columns: minmax(0, 1fr); gap: 0.75rem }

.stage { display: grid; grid-template-columns: minmax(0, 2fr) minmax(0, 3fr); grid-auto-rows: 20.5rem; gap: 0.75rem }

.panel {
  min-width: 0;
  border: 1px solid var(--border);
  border-radius: 12px;
  background: var(--panel);
}

.panel h2 {
  margin: 0;
  color: var(--muted-foreground);
  font-size: 0.7rem;
  font-weight: 700;
  letter-spacing: 0.07em;
  text-transform: uppercase;
}

.toolbar { --gap: 0.25rem; margin-left: auto }

.sidebar { padding: 0.4rem 0.85rem 0.85rem }
.settings { display: grid; grid-template-columns: minmax(0, 1fr); gap: 0.8rem; padding-top: 0.85rem }
.pair { display: grid; grid-template-columns: repeat(2, minmax(0, 1fr)); align-items: start; gap: 0.5rem }
.hint { margin: 0; color: var(--muted-foreground); font-size: 0.8rem }

.required-tag {
  flex: none;
  padding: 0 0.35rem;
  border-radius: 4px;
  background: #ffdd57;
  color: #161b26;
  font: 700 0.65rem/1.6 var(--font-sans);
}

.lane { display: grid; grid-template-columns: var(--lane-head) minmax(0, 1fr); border-top: 1px solid var(--border) }

.lane-head {
  position: sticky;
  left: 0;
  z-index: 3;
  display: flex;
  align-items: center;
  justify-content: space-between;
  padding-inline: 0.85rem 0.25rem;
  border-right: 1px solid var(--border);
  background: var(--panel);
}

.lane-body {
  position: relative;
  overflow: clip;
  background: linear-gradient(to left, color-mix(in srgb, var(--border) 55%, transparent) 1px, transparent 0) 0 0 / var(--tick) 100%;
  font-size: 0.75rem;
  user-select: none;
}

@media (width >= 68rem) {
  .workspace { grid-template-columns: minmax(0, 1fr) 20.5rem }
  .verdict, .report { grid-column: 1 / -1 }
  .sidebar { grid-area: 2 / 2 / 4; contain: size; overflow: auto }
}

@media (width < 44rem) {
  :root { --lane-head: 7.5rem }
  .stage { grid-template: 16rem 20.5rem / minmax(0, 1fr) }
  .app { padding-inline: 0.6rem }
  .lane-head { padding-left: 0.5rem }
}
