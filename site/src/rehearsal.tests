import ./examples { Example }
import ./outcome

test "the error finishes at two speeds of three, so it fails" {
  rehearsal = Rehearsal(Example.timeout.scenario())

  // It has eight words and starts at 3.5 s, and the alert comes at 6.3 s.
  expect rehearsal.runs.map(run => run.fates[4])
    == [:cut(3500, 6300, 7, 6), :heard(3500, 5900), :heard(3500, 4700)]
  expect rehearsal.failures() == [4]
  expect rehearsal.verdict() == :failed(1, 2)
}

test "only the chosen speeds count" {
  var scenario = Example.timeout.scenario()
  scenario.choose_speed(:slow, false)
  expect Rehearsal(scenario).verdict() == :passed(2)
}

expect Rehearsal(Example.blank.scenario()).verdict() == :nothing_required
expect Rehearsal(Example.typing.scenario()).verdict() == :failed(1, 1)
expect Rehearsal(Example.search.scenario()).verdict() == :failed(1, 1)

test "each run's lost and stale messages are counted" {
  rehearsal = Rehearsal(Example.timeout.scenario())
  tallies = rehearsal.runs.map(run => outcome.tally(rehearsal.messages, run.fates))
  expect tallies.map(tally => (tally.lost, tally.stale)) == [(2, 1), (1, 0), (0, 0)]
}
