// The scenario that's being edited, and what follows from it.
import storage
import extra/undo { History }
import ../examples { Example }
import ../layout
import ../rehearsal { Rehearsal }
import ../scenario { Scenario }

var history = History<Scenario>.new()

live saved =
  storage.slot("scenario", Example.timeout.scenario(), on.outside_change: forget_history())

pub live scenario = @saved.value
pub live results = Rehearsal(@scenario)
pub live span = layout.span_of(@scenario, @results)
pub live can_undo = @history.can_undo()
pub live can_redo = @history.can_redo()

pub fn change(make_change: fn(edit Scenario)) {
  var changed = copy @saved.value
  make_change(edit changed)
  if changed == @saved.value { return }
  @history.record(@saved.value)
  @saved.set(changed)
}

pub fn undo_change() {
  var restored = copy @saved.value
  if @history.undo(edit restored) { @saved.set(restored) }
}

pub fn redo_change() {
  var restored = copy @saved.value
  if @history.redo(edit restored) { @saved.set(restored) }
}

// After another tab's edit, Undo here would erase that tab's work.
fn forget_history() { @history.clear() }
