// The scenario that's being edited, and what follows from it.
import storage
import extra/undo { History }
import ../examples { Example }
import ../layout
import ../rehearsal { Rehearsal }
import ../scenario { Scenario }

var history = History<Scenario>.new(max_steps: 200)

// A spell of typing in one field, with how things stood before it.
data Burst { name: Text, scenario: Scenario, history: History<Scenario> }

var open_burst: Burst? = none

live saved =
  storage.slot("scenario", Example.timeout.scenario(), on.outside_change: forget_history())

pub live scenario = @saved.value
pub live results = Rehearsal(@scenario)
pub live span = layout.span_of(@scenario, @results)
pub live can_undo = @history.can_undo()
pub live can_redo = @history.can_redo()

// Changes in a row that name the same burst are undone together.
pub fn change(make_change: fn(edit Scenario), burst: Str? = none) {
  var changed = copy @saved.value
  make_change(edit changed)
  if changed == @saved.value { return }
  if @open_burst is some(open) and burst == open.name[..] {
    // Typing that ends up where it began leaves nothing to undo.
    if changed == open.scenario { (@history, @open_burst) = (open.history, none) }
  } else {
    @open_burst = burst.map(name => Burst { name, scenario: @saved.value, history: @history })
    @history.record(@saved.value)
  }

  @saved.set(changed)
}

pub fn end_burst() { @open_burst = none }

pub fn undo_change() {
  end_burst()
  var restored = copy @saved.value
  if @history.undo(edit restored) { @saved.set(restored) }
}

pub fn redo_change() {
  var restored = copy @saved.value
  if @history.redo(edit restored) { @saved.set(restored) }
}

// After another tab's edit, Undo here would erase that tab's work.
fn forget_history() {
  end_burst()
  @history.clear()
}
