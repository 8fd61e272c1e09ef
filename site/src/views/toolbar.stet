// The buttons that act on the whole scenario.
import browser
import icons { Icon }
import json
import uploads
import widgets/dialog
import widgets/menus
import widgets/toasts
import ../examples { Example }
import ../scenario { Scenario }
import ../state/playback
import ../state/work

// Undo doesn't outlast a reload or reach another tab, so it can't take the place of asking.
fn may_replace_work() -> Bool {
  if Example.all.any(example => example.scenario() == work.scenario) { return true }
  await dialog.confirm(
    "Replace “{work.scenario.title}”?",
    detail: "This browser keeps one scenario, for all its tabs. To come back to this one later, use Save file first.",
    accept: "Replace it",
    decline: "Keep it",
    is_destructive: true,
  )
}

action open(scenario: Scenario) {
  queue if running

  if scenario != work.scenario {
    if not await may_replace_work() { return }
    toasts.show("Opened “{scenario.title}”. Undo brings back what was here.")
  }

  work.change(it => it = scenario)
  playback.show_first_failure()
}

action open_file(file: File) {
  restart if running

  if await Files.read_text(file) is some(text) and json.try_decode<Scenario>(text) is some(found) {
    open(found)
  } else {
    toasts.show("That file isn’t a scenario that this page saved.", kind: :error)
  }
}

fn save_file() {
  Files.download(File([json.encode(work.scenario)], "what-gets-read-aloud.json"))
}

pub view Toolbar() {
  <div class="row toolbar">
    <button
      class="ghost icon"
      aria-label="Undo"
      data-tip="Undo"
      disabled={not work.can_undo}
      on.click={work.undo_change()}
    >
      <Icon name={icons.undo_2}/>
    </button>
    <button
      class="ghost icon"
      aria-label="Redo"
      data-tip="Redo"
      disabled={not work.can_redo}
      on.click={work.redo_change()}
    >
      <Icon name={icons.redo_2}/>
    </button>
    <uploads.FileButton
      class="ghost"
      accept=".json"
      multiple={false}
      on.files={for file in value { open_file(file) }}
    >
      "Open file"
    </uploads.FileButton>
    <button class="ghost" on.click={save_file()}>"Save file"</button>
    <menus.Menu>
      view label() { "Start from" <Icon name={icons.chevron_down}/> }
      for example in Example.all {
        <menus.MenuItem on.click={open(example.scenario())}>{example.title}</menus.MenuItem>
      }
    </menus.Menu>
  </div>
}
