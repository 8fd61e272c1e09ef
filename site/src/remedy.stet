// Looks for a small change to the page that lets a required message through. It only delays
// updates, since a designer has no say in when a visitor types, or in their reader's rules.
import ./cue { Cue }
import ./rehearsal { Rehearsal }
import ./scenario { Scenario }

pub const longest_delay = 10_000
const step = 100

// Returns an update at its new time. That's the shortest delay which makes a failing message pass,
// and makes no passing one fail.
pub fn find_delay(scenario: Scenario) -> Cue? {
  before = Rehearsal(scenario)
  (failing, suspects) = (failing_cues(before), cues_involved(before))
  updates = scenario.cues.filter(cue => cue.detail is :update(_) and suspects.has(cue.id))
  for steps in 1..=longest_delay / step {
    for cue in updates {
      delayed = cue.shifted(:whole, steps * step)
      var trial = copy scenario
      trial.put_cue(delayed)
      left = failing_cues(Rehearsal(trial))
      if left.size < failing.size and left.all(id => failing.has(id)) { return delayed }
    }
  }

  none
}

fn failing_cues(rehearsal: Rehearsal) -> List<Int> {
  rehearsal.failures().map(index => rehearsal.messages[index].cue)
}

// The cues that fail, and those that cut them off or clear them.
fn cues_involved(rehearsal: Rehearsal) -> List<Int> {
  var ids = failing_cues(rehearsal)
  for index in rehearsal.failures() {
    for run in rehearsal.runs {
      if run.fates[index] is :cut(_, _, _, by) | :dropped(_, :cleared(by)) {
        ids.push(rehearsal.messages[by].cue)
      }
    }
  }

  ids
}
