// Groups the changes to a scenario into steps to undo.
import extra/undo { History }
import ./scenario { Scenario }

// Changes in a row that belong to one burst are one step. A burst is a spell of typing in one box,
// or one press of an arrow key with all its repeats.
pub type Burst = in_box(name: Text) | arrow(key: Text)

// The burst that the last change belonged to, with how things stood before it.
data OpenBurst { burst: Burst, scenario: Scenario, history: History<Scenario> }

pub type UndoSteps { history: History<Scenario>, open: OpenBurst? = none }

pub fn UndoSteps.new() -> UndoSteps { UndoSteps { history: History<Scenario>.new(max_steps: 200) } }

pub fn UndoSteps.can_undo(self) -> Bool { @history.can_undo() }
pub fn UndoSteps.can_redo(self) -> Bool { @history.can_redo() }

// A change that belongs to no burst is a step by itself.
pub fn UndoSteps.record(edit self, before: Scenario, after: Scenario, burst: Burst?) {
  if @open is some(open) and burst == open.burst {
    // A burst that ends up where it began leaves nothing to undo.
    if after == open.scenario { (@history, @open) = (open.history, none) }
    return
  }

  @open = burst.map(it => OpenBurst { burst: it, scenario: before, history: @history })
  @history.record(before)
}

pub fn UndoSteps.is_in(self, burst: Burst) -> Bool { @open?.burst == burst }

pub fn UndoSteps.end_burst(edit self) { @open = none }

// These two return false, and leave the scenario as it is, if there's no such step.
pub fn UndoSteps.undo(edit self, edit scenario: Scenario) -> Bool {
  @end_burst()
  @history.undo(edit scenario)
}

pub fn UndoSteps.redo(edit self, edit scenario: Scenario) -> Bool { @history.redo(edit scenario) }
