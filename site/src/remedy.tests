import ./cue { Keys }
import ./examples { Example }
import ./plain_script { plain_failures }
import ./rules { Rules }
import ./sample_form {
  answers_saved, focus, four, nine, notice, required, scenario_of, session_alert, street,
  street_error, town, typed, urgent, with_id,
}
import ./sketch { Sketch }

fn delay_for(scenario: Scenario) -> (Int, Int)? {
  find_delay(scenario).map(cue => (cue.id, Int(cue.at)))
}

// At 150 words a minute, the error ends at 6.7 s.
expect delay_for(Example.timeout.scenario()) == (5, 6700)

// The last key is pressed at 7.05 s.
expect delay_for(Example.typing.scenario()) == (4, 7100)
expect delay_for(Example.blank.scenario()) is none

test "one required message isn't saved at the cost of another" {
  var scenario = Example.timeout.scenario()
  scenario.put_cue(Cue { id: 8, at: 8800, detail: :focus(2) })
  expect delay_for(scenario) == (5, 8800)
}

test "a notice that only holds up a required message can be delayed" {
  cues = [
    notice(0, "We have saved all of your answers"),
    required(focus(street, 50)),
    focus(town, 2000),
  ]
  rules = Rules { focus: :waits, skips_stale: true }
  expect delay_for(scenario_of(cues, rules: rules, speeds: [:slow, :usual, :fast])) == (0, 100)
}

test "an alert can be delayed until a focus move has finished a tied error" {
  cues = [street_error(:only_with_field), focus(street, 5000), session_alert(7000)]
  expect delay_for(scenario_of(cues)) == (7000, 7800)
}

test "an old count isn't delayed past the newer one that it would replace" {
  cues = [answers_saved, required(nine(at: 1000)), four(at: 1200)]
  var scenario = scenario_of(cues, rules: Rules { keeps_latest_notice: true })
  expect delay_for(scenario) == (1200, 2000)
  scenario.put_cue(Cue { ..four(at: 1200), at: 2000 })
  expect Rehearsal(scenario).runs[0].fates[1..] == [:heard(2000, 3200), :heard(3200, 4400)]
}

fn street_not_found(field: Int?) -> Cue { urgent(notice(200, "Street not found", field: field)) }

test "a notice can be delayed past an alert, unless they're under one field" {
  expect delay_for(scenario_of([required(nine(at: 0)), street_not_found(street)])) == (200, 1200)

  places: List<(Int?, Int?)> = [(street, town), (street, none), (none, street), (none, none)]
  for (own, other) in places {
    cues = [required(nine(at: 0, field: own)), street_not_found(other)]
    expect delay_for(scenario_of(cues)) == (0, 300)
  }
}

test "an update can be delayed to the instant of the next only if it was added first" {
  (alert, count) = (street_not_found(street), required(nine(at: 300)))
  (move, rules) = (focus(town, 1500), Rules { alert: :waits })

  // Of two that come together, the notice is read first, and then ends before the focus moves.
  expect delay_for(scenario_of([alert, count, move], rules: rules)) == (200, 300)
  expect delay_for(scenario_of([count, alert, move], rules: rules)) == (300, 1500)
}

// A required notice, and from 50 ms later this many silent keys, a tenth of a second apart.
fn typed_over(start: Start, keys: Int) -> Scenario {
  var cues: List<Cue> = [with_id(1, required(notice(start, "Wrong")))]
  for done in 0..keys by 50 {
    cues.push(typed(Start(start + 50 + done * 100), Keys("a".repeat(min(50, keys - done)))))
  }

  scenario_of(cues, rules: Rules { echo: :silent }, speeds: [:slow, :usual, :fast])
}

// The longest delay is ten seconds.
expect delay_for(typed_over(0, 100)) == (1, 10_000)
expect delay_for(typed_over(0, 101)) is none

// The last step is cut short by the end of the timeline.
expect delay_for(typed_over(119_750, 3)) == (1, 120_000)
expect delay_for(typed_over(119_750, 4)) is none

// The ids of the updates under each field, from the top down.
fn plain_order(scenario: Scenario) -> List<List<Int>> {
  in_time = scenario.cues.sorted_by(cue => cue.at)
  scenario.fields.map(
    field => in_time
      .filter(cue => cue.detail is :update(update) and update.field == field.id)
      .map(cue => cue.id)
  )
}

fn plain_delay(scenario: Scenario) -> (Int, Int)? {
  failing = plain_failures(scenario)
  if failing.is_empty() { return none }
  for delay in 100..=10_000 by 100 {
    for index, cue in scenario.cues {
      if cue.detail is not :update(_) { continue }
      var cues = copy scenario.cues
      cues[index].at = Start(min(cue.at + delay, 120_000))
      delayed = Scenario { ..scenario, cues }
      if plain_order(delayed) != plain_order(scenario) { continue }
      left = plain_failures(delayed)
      if left.size < failing.size and left.all(id => failing.has(id)) {
        return (cue.id, cues[index].at)
      }
    }
  }

  none
}

test "the search agrees with one that asks the plain reader" (sketch: Sketch) {
  set_time_limit(120s)
  for scenario in sketch.scenarios() {
    if plain_delay(scenario) is some(delay) {
      expect delay_for(scenario) == delay
    } else {
      expect delay_for(scenario) is none
    }
  }
}
