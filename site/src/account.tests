import ./cue { Stay }
import ./plain_script { plain_hearings, plain_messages }
import ./rules { Preset, Rules }
import ./sample_form {
  focus, leave_and_return, notice, scenario_of, session_alert, street, street_advice, street_error,
  town, typed,
}
import ./sketch { Sketch }

// What's said of the first of these cues, a line at a time, with the moment that each line shows.
fn told(cues: List<Cue>, rules: Rules = Rules {}) -> List<Text> {
  rehearsal = Rehearsal(scenario_of(cues, rules: rules))
  account = account_of(rehearsal, cues[0], rehearsal.runs[0])
  var lines = account.endings.map(
    it => "{it.moment}, {it.focus_move else "own"}: {it.outcome.headline}: {it.outcome.reason}"
  )
  if account.remark is some(remark) { lines.push(remark) }
  lines
}

const own_cut = "1950, own: Cut off at “full”: word 3 of 4, by the focus move at 2 s"

expect told(leave_and_return(:on_appearing))
  == [own_cut, "No focus move reads it, since it isn’t tied."]

expect told([street_error(:also_with_field), focus(town, 2000)])
  == [own_cut, "No focus move reaches its field while it’s on the page."]

expect told([street_error(:only_with_field), focus(town, 2000)])
  == ["1000, own: Never read: no focus move reaches its field while it’s on the page"]

test "no focus move is named once an update's own message is heard" {
  expect told([street_error(:also_with_field), focus(street, 5000)])
    == ["1000, own: Heard: in full, at once"]
}

test "nothing more is said of a focus move that's cut off" {
  expect told([focus(street, 0), typed(500, "N")])
    == ["450, own: Cut off at “edit”: word 2 of 3, by the typing at 0.5 s"]
}

test "the earliest focus move that finishes an update is named" {
  cues = leave_and_return(:also_with_field) + [focus(street, 6000), focus(street, 9000)]
  expect told(cues) == [own_cut, "6000, the focus move at 6 s: Heard: in full, at once"]
}

test "if no focus move finishes an update, the last that includes it is named" {
  cues = [
    street_error(:only_with_field, stay: 5500),
    focus(street, 5000),
    focus(street, 6000),
    focus(street, 7000),
  ]
  expect told(cues)
    == ["6950, the focus move at 6 s: Cut off at “text”: word 3 of 7, by the focus move at 7 s"]
}

test "an update is heard though its focus move is cut off afterwards" {
  cues = [
    street_error(:only_with_field),
    street_advice(:only_with_field),
    focus(street, 5000),
    typed(7800, "N"),
  ]
  expect told(cues) == ["5000, the focus move at 5 s: Heard: in full, at once"]
}

test "a focus move that waits reads an update late, or stale if either has moved on" {
  rules = Preset.patient.rules()
  others: List<Cue> = [session_alert(4000), focus(street, 5000)]
  expect told([street_error(:only_with_field, stay: 6601)] + others, rules: rules)
    == ["6400, the focus move at 5 s: Heard late: in full, after waiting 1.4 s"]
  expect told([street_error(:only_with_field, stay: 6600)] + others, rules: rules) == [
    "6400, the focus move at 5 s: Heard stale: in full, after waiting 1.4 s; it had already left the page",
  ]
  expect told([street_error(:only_with_field), focus(town, 6000)] + others, rules: rules) == [
    "6400, the focus move at 5 s: Heard stale: in full, after waiting 1.4 s; the focus had already moved on",
  ]
}

// The label takes until 6.2 s, and the error above the advice until 7.8 s.
test "an update's first word comes after those of the updates above it" {
  (stay, outcome) = each(
    (Stay(6301), "Heard: in full, at once"),
    (Stay(6300), "Heard stale: in full, at once; it had already left the page"),
  )
  advice = notice(1500, "Use capitals", field: street, stay: stay, occasion: :only_with_field)
  expect told([advice, street_error(:only_with_field), focus(street, 5000)])
    == ["5000, the focus move at 5 s: {outcome}"]
}

test "an update is told as heard, fresh or stale, as the plain reader heard it" (sketch: Sketch) {
  for scenario in sketch.scenarios() {
    rehearsal = Rehearsal(scenario)
    for run in rehearsal.runs {
      hearings = plain_hearings(scenario, plain_messages(scenario), run.speed)
      for cue in scenario.cues.filter(it => it.detail is :update(_)) {
        heard = hearings.filter(it => it.cue == cue.id)
        named = heard.first_where(it => it.is_own) else heard.first()
        ending = account_of(rehearsal, cue, run).endings
          .first_where(it => it.outcome.status is :heard | :late | :stale)
        expect ending.map(it => it.outcome.status == :stale) == named.map(it => it.is_stale)
      }
    }
  }
}
