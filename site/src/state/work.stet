// The scenario that's being edited, and what follows from it.
import storage
import extra/undo { History }
import ../cue { Cue }
import ../examples { Example }
import ../layout
import ../rehearsal { Rehearsal }
import ../scenario { Scenario }

var history = History<Scenario>.new(max_steps: 200)

// A spell of typing in one field, or one press of an arrow key, with how things stood before it.
data Burst { name: Text, scenario: Scenario, history: History<Scenario> }

var open_burst: Burst? = none

// While an arrow key is down, this names the burst that changes join if they name none themselves.
var held_key: Text? = none

const storage_key = "scenario"

live saved =
  storage.slot(storage_key, Example.timeout.scenario(), on.outside_change: forget_history())

// While this is true, the page shows an example in place of what the browser holds.
pub live is_unreadable = @saved.is_unreadable

pub live settled = @saved.value
live settled_results = Rehearsal(@settled)

// The cue that's being dragged, where it is for now. The whole page shows its effect.
pub var trial: Cue? = none
pub live scenario = with_trial(@settled, @trial)
pub live results = if @trial is none { @settled_results } else { Rehearsal(@scenario) }

// The scale holds still during a drag.
pub live span = layout.span_of(@settled, @settled_results)
pub live can_undo = @history.can_undo()
pub live can_redo = @history.can_redo()

fn with_trial(take base: Scenario, moved: Cue?) -> Scenario {
  if moved is some(cue) { base.put_cue(cue) }
  base
}

pub fn saved_text() -> Text? { Storage.get(:local, storage_key) }

pub fn try_out(moved: Cue?) { @trial = moved }

// Changes in a row that name the same burst are undone together.
pub fn change(make_change: fn(edit Scenario), burst: Str? = none) {
  var changed = copy @saved.value
  make_change(edit changed)
  if changed == @saved.value { return }
  joins = burst.map(name => Text(name)) else @held_key
  if @open_burst is some(open) and joins == open.name {
    // Typing that ends up where it began leaves nothing to undo.
    if changed == open.scenario { (@history, @open_burst) = (open.history, none) }
  } else {
    @open_burst = joins.map(name => Burst { name, scenario: @saved.value, history: @history })
    @history.record(@saved.value)
  }

  @saved.set(changed)
}

pub fn end_burst() { @open_burst = none }

// An arrow key's press and all its repeats are one burst, whichever control they change.
pub fn hold_key(key: KeyEvent) {
  @held_key = if key.key.starts_with("Arrow") { key.key } else { none }
  if not key.repeat and @open_burst?.name == @held_key { end_burst() }
}

pub fn release_key() { @held_key = none }

pub fn undo_change() {
  end_burst()
  var restored = copy @saved.value
  if @history.undo(edit restored) { @saved.set(restored) }
}

pub fn redo_change() {
  var restored = copy @saved.value
  if @history.redo(edit restored) { @saved.set(restored) }
}

// After another tab's edit, Undo here would erase that tab's work.
fn forget_history() {
  end_burst()
  @history.clear()
}
