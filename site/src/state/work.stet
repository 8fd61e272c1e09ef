// The scenario that's being edited, and what follows from it.
import storage
import ../cue { Cue }
import ../examples { Example }
import ../layout
import ../rehearsal { Rehearsal }
import ../scenario { Scenario }
import ../undo_steps { Burst, UndoSteps }

var steps = UndoSteps()

// The burst of the arrow key that's down. A list changes by itself on an arrow key, and its handler
// can't tell that from a click.
var held_arrow: Burst? = none

const storage_key = "scenario"

live saved =
  storage.slot(storage_key, Example.timeout.scenario(), on.outside_change: forget_history())

// While this is true, the page shows an example in place of what the browser holds.
pub live is_unreadable = @saved.is_unreadable

pub live settled = @saved.value
live settled_results = Rehearsal(@settled)

// The cue that's being dragged, where it is for now. The whole page shows its effect.
pub var trial: Cue? = none
pub live scenario = with_trial(@settled, @trial)
pub live results = if @trial is none { @settled_results } else { Rehearsal(@scenario) }

// The scale holds still during a drag.
pub live span = layout.span_of(@settled, @settled_results)
pub live can_undo = @steps.can_undo()
pub live can_redo = @steps.can_redo()

fn with_trial(take base: Scenario, moved: Cue?) -> Scenario {
  if moved is some(cue) { base.put_cue(cue) }
  base
}

pub fn saved_text() -> Text? { Storage.get(:local, storage_key) }

pub fn try_out(moved: Cue?) { @trial = moved }

// A change that names no burst belongs to that of the arrow key that's down, if one is.
pub fn change(make_change: fn(edit Scenario), burst: Burst? = none) {
  var changed = copy @saved.value
  make_change(edit changed)
  if changed == @saved.value { return }
  @steps.record(@saved.value, changed, burst else @held_arrow)
  @saved.set(changed)
}

pub fn end_burst() { @steps.end_burst() }

pub fn hold_key(key: KeyEvent) {
  if not key.key.starts_with("Arrow") { return release_key() }
  burst = Burst.arrow(key.key)

  // A second press of the same key is a new step.
  if not key.repeat and @steps.is_in(burst) { end_burst() }
  @held_arrow = burst
}

pub fn release_key() { @held_arrow = none }

pub fn undo_change() {
  var restored = copy @saved.value
  if @steps.undo(edit restored) { @saved.set(restored) }
}

pub fn redo_change() {
  var restored = copy @saved.value
  if @steps.redo(edit restored) { @saved.set(restored) }
}

// After another tab's edit, Undo here would erase that tab's work.
fn forget_history() { @steps = UndoSteps() }
