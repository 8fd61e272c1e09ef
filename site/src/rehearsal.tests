import ./examples { Example }
import ./outcome
import ./plain_reader { plain_fates }
import ./plain_script { plain_failures, plain_messages }
import ./sketch { Sketch }

test "the error finishes at two speeds of three, so it fails" {
  rehearsal = Rehearsal(Example.timeout.scenario())

  // It has eight words and starts at 3.5 s, and the alert comes at 6.3 s.
  expect rehearsal.runs.map(run => run.fates[4])
    == [:cut(3500, 6300, 7, 6), :heard(3500, 5900), :heard(3500, 4700)]
  expect rehearsal.failures() == [4]
  expect rehearsal.verdict() == :failed(1, 2)
}

test "only the chosen speeds count" {
  var scenario = Example.timeout.scenario()
  scenario.choose_speed(:slow, false)
  expect Rehearsal(scenario).verdict() == :passed(2)
}

expect Rehearsal(Example.blank.scenario()).verdict() == :nothing_required
expect Rehearsal(Example.typing.scenario()).verdict() == :failed(1, 1)
expect Rehearsal(Example.search.scenario()).verdict() == :failed(1, 1)

test "each run's lost and stale messages are counted" {
  rehearsal = Rehearsal(Example.timeout.scenario())
  tallies = rehearsal.runs.map(run => outcome.tally(rehearsal.messages, run.fates))
  expect tallies.map(tally => (tally.lost, tally.stale)) == [(2, 1), (1, 0), (0, 0)]
}

test "a scenario's runs and verdict agree with the plain script and reader" (sketch: Sketch) {
  scenario = sketch.scenario()
  (rehearsal, messages) = (Rehearsal(scenario), plain_messages(scenario))
  expect rehearsal.runs == scenario.speeds.map(speed => Run {
    speed,
    fates: plain_fates(messages, scenario.rules, speed),
  })

  (failing, required) = (plain_failures(scenario), scenario.cues.count(cue => cue.is_required))
  expect rehearsal.failures().map(index => messages[index].cue).sorted() == failing.sorted()
  match rehearsal.verdict() {
    :nothing_required => expect required == 0
    :passed(total) => expect total == required and total > 0 and failing.is_empty()
    :failed(lost, total) => expect total == required and lost == failing.size and lost > 0
  }
}
