// The buttons that act on the whole scenario.
import icons { Icon }
import widgets/menus
import widgets/toasts
import ../examples { Example }
import ../scenario { Scenario }
import ../state/playback
import ../state/work

fn open(scenario: Scenario) {
  if scenario != work.scenario {
    toasts.show("Opened “{scenario.title}”. Undo brings back what was here.")
  }

  work.change(it => it = scenario)
  playback.show_first_failure()
}

pub view Toolbar() {
  <div class="row toolbar">
    <button
      class="ghost icon"
      aria-label="Undo"
      data-tip="Undo"
      disabled={not work.can_undo}
      on.click={work.undo_change()}
    >
      <Icon name={icons.undo_2}/>
    </button>
    <button
      class="ghost icon"
      aria-label="Redo"
      data-tip="Redo"
      disabled={not work.can_redo}
      on.click={work.redo_change()}
    >
      <Icon name={icons.redo_2}/>
    </button>
    <menus.Menu>
      view label() { "Start from" <Icon name={icons.chevron_down}/> }
      for example in Example.all {
        <menus.MenuItem on.click={open(example.scenario())}>{example.title}</menus.MenuItem>
      }
    </menus.Menu>
  </div>
}
