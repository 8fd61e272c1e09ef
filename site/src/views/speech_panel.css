section.voice {
  display: grid;
  grid-template-rows: auto auto minmax(0, 1fr);
  gap: 0.6rem;
  padding: 0.85rem 1.1rem;
  background: #161b26;
  color: #f3f1ea;
  overflow-wrap: anywhere;
}

.now { height: 6.6rem; overflow: auto }
.spoken { margin: 0; font: 1.8rem/1.3 var(--font-speech) }
.silence { color: #8d96a8; font-style: italic }

.word { padding-inline: 0.08em; border-radius: 5px }
.saying { background: #ffdd57; color: #161b26 }
.to_come { color: #8d96a8 }
.never_said { color: var(--lost); text-decoration: line-through 2px }

.caption { display: flex; flex-wrap: wrap; gap: 0.2rem 1rem; margin: 0.4rem 0 0; font-size: 0.8rem }
.source { display: inline-flex; align-items: center; gap: 0.3rem; color: var(--track) }

.lists { display: grid; grid-template: minmax(0, 1fr) / 1fr 1fr; gap: 1rem; padding-top: 0.6rem; border-top: 1px solid #313a4d }
.lists > div { overflow: auto }
.lists p { margin: 0; font-size: 0.85rem }

h3 { margin: 0 0 0.4rem; color: #b6bdcb; font-size: 0.8rem }
ol { display: grid; gap: 0.3rem; margin: 0; padding: 0 }

li {
  display: flex;
  flex-wrap: wrap;
  align-items: center;
  justify-content: space-between;
  gap: 0 0.6rem;
  margin: 0;
  padding: 0.25rem 0.5rem;
  border-left: 3px solid var(--track);
  border-radius: 2px 6px 6px 2px;
  background: #222939;
  font-size: 0.85rem;
}

small { display: flex; flex-wrap: wrap; gap: 0 0.6rem; color: #b6bdcb; font-size: 0.75rem }

@media (width < 44rem) {
  .spoken { font-size: 1.3rem }
}
