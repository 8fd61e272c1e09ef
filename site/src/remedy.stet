// Looks for a small change to the page that lets a required message through. It only delays
// updates, since a designer has no say in when a visitor types, or in their reader's rules.
import ./cue { Cue, Start, latest_start }
import ./rehearsal { Rehearsal }
import ./rehearsal_promises { is_failing }
import ./scenario { Scenario }

pub const longest_delay = 10_000
pub const step = 100

// Returns an update at its new time. That's the fewest steps of delay which make a failing message
// pass, make no passing one fail, and leave the updates under each field in their order.
pub fn find_delay(scenario: Scenario) -> Cue? {
  // Only the time of one update changes, and that mends something and breaks nothing.
  claim if result is some(delayed) {
    is_mended_by(scenario, delayed) and any cue in scenario.cues {
      cue.detail is :update(_)
        and delayed == Cue { ..cue, at: delayed.at }
        and cue.at <= delayed.at <= cue.at + 10_000
    }
  }

  // Old news is never put after the news that came to correct it.
  claim if result is some(delayed) { keeps_order(scenario, delayed) }

  // If some tenths of a second would do for any update, up to ten seconds and in that order, it
  // finds a delay that's no longer.
  claim every tenths in 1..=100 {
    every cue in scenario.cues {
      if cue.detail is :update(_) and is_remedy(scenario, later(cue, tenths)) {
        result is some(delayed) and every moved in scenario.cues {
          if moved.id == delayed.id { delayed.at - moved.at <= tenths * 100 }
        }
      }
    }
  }

  before = Rehearsal(scenario)
  failing = failing_cues(before)
  updates = scenario.cues.filter(cue => cue.detail is :update(_))
  for steps in 1..longest_delay / step + 1 {
    invariant every tenths in 1..steps {
      every cue in updates { not is_remedy(scenario, later(cue, tenths)) }
    }

    for cue in updates {
      delayed = cue.shifted(:whole, steps * step)
      prove identical(delayed, later(cue, steps))
      if overtakes(scenario, cue, delayed) { continue }
      if improves_on(Rehearsal(with_cue(scenario, delayed)), before, failing) {
        prove every moved in scenario.cues {
          if moved.id == cue.id { moved.at == cue.at }
        }

        prove delayed.id == cue.id and delayed.at - cue.at <= steps * 100
        return delayed
      }
    }
  }

  none
}

// Whether a delay takes an update past another under its field. The form goes by time, and then by
// position in the scenario.
fn overtakes(scenario: Scenario, cue: Cue, delayed: Cue) -> Bool {
  proved require scenario.cues.has(cue) and cue.detail is :update(_)
  proved require delayed.id == cue.id and cue.at <= delayed.at
  claim result == not keeps_order(scenario, delayed)

  field = cue.field() else return false
  own = scenario.cues.find(cue) else panic("only the scenario's own cues are delayed")
  for index, other in scenario.cues {
    if other.detail is :update(update)
        and update.field == field
        and (cue.at, own) < (other.at, index)
        and (other.at, index) < (delayed.at, own) {
      return true
    }
  }

  false
}

// `failing` is what fails in `before`, which is worked out once for the whole search.
fn improves_on(after: Rehearsal, before: Rehearsal, failing: [Int]) -> Bool {
  proved require every id: Int { failing.has(id) == is_failing_cue(before, id) }
  claim result == is_better(after, before)

  left = failing_cues(after)
  left.all(id => failing.has(id)) and failing.any(id => not left.has(id))
}

fn with_cue(scenario: Scenario, changed: Cue) -> Scenario {
  // The search's claims are worded with this, so a slip here would change them too.
  claim result.cues == scenario.cues.map(cue => if cue.id == changed.id { changed } else { cue })
  claim result.fields == scenario.fields
    and result.rules == scenario.rules
    and result.speeds == scenario.speeds

  var trial = copy scenario
  trial.put_cue(changed)
  trial
}

fn failing_cues(rehearsal: Rehearsal) -> List<Int> {
  claim every id: Int { result.has(id) == is_failing_cue(rehearsal, id) }

  rehearsal.failures().map(cue => cue.id)
}

// The rest of this file defines the terms of the claims above, and isn't built.
spec fn is_failing_cue(rehearsal: Rehearsal, id: Int) -> Bool {
  any cue in rehearsal.cues { cue.id == id and is_failing(rehearsal, cue) }
}

// A delay stops at the end of the timeline.
spec fn later(cue: Cue, tenths: Int) -> Cue {
  require tenths >= 0

  Cue { ..cue, at: Start(min(cue.at + tenths * 100, latest_start)) }
}

spec fn is_remedy(scenario: Scenario, changed: Cue) -> Bool {
  is_mended_by(scenario, changed) and keeps_order(scenario, changed)
}

// Whether, with this cue changed, each two updates under one field stand as they did. Of two that
// come together, the one that was added first is above.
spec fn keeps_order(scenario: Scenario, changed: Cue) -> Bool {
  every j, second in scenario.cues {
    every i, first in scenario.cues {
      if i < j and are_under_one_field(first, second) {
        (first.at <= second.at) == (new_time(first, changed) <= new_time(second, changed))
      }
    }
  }
}

spec fn are_under_one_field(first: Cue, second: Cue) -> Bool {
  first.detail is :update(one)
    and second.detail is :update(other)
    and one.field is not none
    and one.field == other.field
}

spec fn new_time(cue: Cue, changed: Cue) -> Int {
  if cue.id == changed.id { changed.at } else { cue.at }
}

// Whether, with this cue changed, one that failed passes and none that passed fails.
spec fn is_mended_by(scenario: Scenario, changed: Cue) -> Bool {
  Rehearsal(scenario) returns _
    and with_cue(scenario, changed) returns _
    and Rehearsal(with_cue(scenario, changed)) returns _
    and is_better(Rehearsal(with_cue(scenario, changed)), Rehearsal(scenario))
}

spec fn is_better(after: Rehearsal, before: Rehearsal) -> Bool {
  opaque
  (any id: Int { is_failing_cue(before, id) and not is_failing_cue(after, id) }) and every id: Int {
    if is_failing_cue(after, id) { is_failing_cue(before, id) }
  }
}
