import ./cue { Start, Stay }
import ./examples { Example }
import ./plain_reader { plain_fates }
import ./plain_script { Hearing, plain_failures, plain_hearings, plain_messages }
import ./rules { Preset }
import ./sample_form {
  advice_id, error_id, focus, interrupted_alert, leave_and_return, required, scenario_of,
  session_alert, street, street_advice, street_error, town, typed,
}
import ./sketch { Sketch }

test "the error finishes at two speeds of three, so it fails" {
  rehearsal = Rehearsal(Example.timeout.scenario())

  // It has eight words and starts at 3.5 s, and the alert comes at 6.3 s.
  expect rehearsal.runs.map(run => run.fates[4])
    == [:cut(3500, 6300, 7, 6), :heard(3500, 5900), :heard(3500, 4700)]
  expect rehearsal.cues.filter(cue => cue.is_required).map(cue => cue.id) == [3, 5]
  expect rehearsal.failures().map(cue => cue.id) == [3]
  expect rehearsal.verdict() == :failed(1, 2)
}

test "a phone number is cut off at a slow speed, and heard at a fast one" {
  rehearsal = Rehearsal(scenario_of(interrupted_alert("Call 03001234567 today", 1500), speeds: [
    :slow, :fastest,
  ]))
  expect rehearsal.runs.map(run => run.fates[0]) == [:cut(0, 1500, 1, 1), :heard(0, 1300)]
  expect rehearsal.verdict() == :failed(1, 1)
}

test "a number is unfinished until its last digit has had its time" {
  (focus_at, fate, verdict) = each(
    (Start(4700), Fate.cut(0, 4700, 1, 1), Verdict.failed(1, 1)),
    (Start(4800), Fate.cut(0, 4800, 2, 1), Verdict.failed(1, 1)),
    (Start(5200), Fate.heard(0, 5200), Verdict.passed(1)),
  )
  rehearsal = Rehearsal(scenario_of(interrupted_alert("Call 03001234567 today", focus_at)))
  expect rehearsal.runs[0].fates[0] == fate and rehearsal.verdict() == verdict
}

// The ids of the events that a passing verdict names, as relying on a focus move and as stale.
fn warnings(rehearsal: Rehearsal) -> (Int?, Int?) {
  (rehearsal.first_requirement_relying_on_focus()?.id, rehearsal.first_stale_requirement()?.id)
}

test "an error that's cut off passes once it's tied, by a different reading at each speed" {
  untied = Rehearsal(scenario_of(leave_and_return(:on_appearing), speeds: [:slow, :fast]))
  expect untied.verdict() == :failed(1, 1) and untied.runs[0].fates[0] == :cut(1000, 2000, 2, 1)

  tied = Rehearsal(scenario_of(leave_and_return(:also_with_field), speeds: [:slow, :fast]))
  expect tied.verdict() == :passed(1) and tied.messages[2].words.size == 7
  expect tied.runs[0].fates == [:cut(1000, 2000, 2, 1), :heard(2000, 3200), :heard(5000, 7800)]
  expect tied.runs[1].fates[0] == :heard(1000, 1600)
  expect warnings(tied) == (error_id, none)
}

test "a focus move finishes an update only once the last word has had all its time" {
  (key_at, verdict) = each((Start(7800), Verdict.passed(1)), (Start(7799), Verdict.failed(1, 1)))
  cues = leave_and_return(:also_with_field) + [typed(key_at, "N")]
  expect Rehearsal(scenario_of(cues)).verdict() == verdict
}

test "an update passes though later words are cut off, and a focus move needs them all" {
  rehearsal = Rehearsal(scenario_of([
    street_error(:only_with_field),
    street_advice(:only_with_field),
    required(focus(street, 5000)),
    typed(8200, "N"),
  ]))
  expect rehearsal.runs[0].fates == [:cut(5000, 8200, 8, 1), :heard(8200, 8600)]
  expect rehearsal.messages[0].words.size == 10
  expect rehearsal.failures().map(cue => cue.id) == [advice_id, 5000]
  expect rehearsal.verdict() == :failed(2, 3)
}

test "a focus move reads an update that appears just then, and not one that leaves just then" {
  cases: List<(Start, Stay?, Bool)> = [
    (5000, none, true), (5100, none, false), (1000, 4000, false), (1000, 4100, true),
  ]
  for (at, stay, is_read) in cases {
    error = street_error(:only_with_field, at: at, stay: stay)
    rehearsal = Rehearsal(scenario_of([error, focus(street, 5000)]))
    expect rehearsal.readings(error_id).size == Int(is_read)
    expect rehearsal.verdict() == if is_read { :passed(1) } else { :failed(1, 1) }

    // The one that leaves at 5.1 s is read, but its words begin at 6.2 s.
    expect (rehearsal.first_stale_requirement() is not none) == (stay == 4100)
  }
}

fn behind_an_alert(error: Cue) -> Rehearsal {
  cues = [error, session_alert(4000), focus(street, 5000)]
  Rehearsal(scenario_of(cues, rules: Preset.patient.rules()))
}

test "an update is stale only if every reading that finishes it is stale" {
  only = behind_an_alert(street_error(:only_with_field, stay: 5000))
  expect only.runs[0].fates[1] == :heard(6400, 9200)
  expect only.verdict() == :passed(1) and warnings(only) == (error_id, error_id)

  also = behind_an_alert(street_error(:also_with_field, stay: 5000))
  expect also.verdict() == :passed(1) and warnings(also) == (none, none)
}

test "an update that's still on the page is stale if the focus had moved on" {
  cues = [
    street_error(:only_with_field),
    session_alert(4000),
    focus(street, 5000),
    focus(town, 6400),
  ]
  rehearsal = Rehearsal(scenario_of(cues, rules: Preset.patient.rules()))
  expect rehearsal.verdict() == :passed(1) and warnings(rehearsal) == (error_id, error_id)
}

test "parts of readings never add up" {
  // Each of the three readings gets through three of the error's four words.
  cues = [
    street_error(:also_with_field),
    focus(street, 2200),
    focus(street, 4600),
    typed(7000, "N"),
  ]
  rehearsal = Rehearsal(scenario_of(cues))
  expect rehearsal.runs[0].fates[..3]
    == [:cut(1000, 2200, 3, 1), :cut(2200, 4600, 6, 2), :cut(4600, 7000, 6, 3)]
  expect rehearsal.verdict() == :failed(1, 1) and rehearsal.first_failure()?.reading == 2
}

test "only the chosen speeds count" {
  var scenario = Example.timeout.scenario()
  scenario.choose_speed(:slow, false)
  expect Rehearsal(scenario).verdict() == :passed(2)
}

// The first required cue that's heard at some speed, but only in ways that have this fault.
fn plain_warning(scenario: Scenario, has_fault: fn(Hearing) -> Bool) -> Int? {
  messages = plain_messages(scenario)
  runs = scenario.speeds.map(speed => plain_hearings(scenario, messages, speed))
  for cue in scenario.cues.sorted_by(it => (it.at, Int(it.track()))) {
    for run in runs {
      hearings = run.filter(hearing => hearing.cue == cue.id)
      if cue.is_required and hearings.size > 0 and hearings.all(has_fault) { return cue.id }
    }
  }

  none
}

test "a scenario's runs and verdict agree with the plain script and reader" (sketch: Sketch) {
  for scenario in sketch.scenarios() { expect_plain_verdict(scenario) }
}

fn expect_plain_verdict(scenario: Scenario) {
  (rehearsal, messages) = (Rehearsal(scenario), plain_messages(scenario))
  expect rehearsal.runs.map(run => (run.speed, run.fates))
    == scenario.speeds.map(speed => (speed, plain_fates(messages, scenario.rules, speed)))

  (failing, required) = (plain_failures(scenario), scenario.cues.count(cue => cue.is_required))
  expect rehearsal.failures().map(cue => cue.id).sorted() == failing.sorted()
  expect warnings(rehearsal)
    == (plain_warning(scenario, it => not it.is_own), plain_warning(scenario, it => it.is_stale))
  match rehearsal.verdict() {
    :nothing_required => expect required == 0
    :passed(total) => expect total == required and total > 0 and failing.is_empty()
    :failed(lost, total) => expect total == required and lost == failing.size and lost > 0
  }
}
