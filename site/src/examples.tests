import ./rehearsal { Rehearsal }
import ./rules { Preset }

expect Rehearsal(Example.blank.scenario()).verdict() == :nothing_required
expect Rehearsal(Example.typing.scenario()).verdict() == :failed(1, 1)
expect Rehearsal(Example.search.scenario()).verdict() == :failed(1, 1)

test "the switch is off in every preset and example" {
  expect Preset.all.all(preset => not preset.rules().keeps_latest_notice)
  expect Example.all.all(example => not example.scenario().rules.keeps_latest_notice)
}

test "in the search box, the second count is replaced at the two slower speeds" {
  var scenario = Example.search.scenario()
  scenario.rules.keeps_latest_notice = true
  rehearsal = Rehearsal(scenario)
  [count, newer, answer] = [4, 5, 6].filter_map(id => rehearsal.own_message(id)) else {
    panic("each sends a message")
  }

  [slow, usual, fast] = rehearsal.runs else panic("it has three speeds")
  expect slow.fates[count] == :dropped(4400, :replaced(newer))
  expect usual.fates[count] == :dropped(4400, :replaced(newer))
  expect usual.fates[answer] == :heard(6600, 8400)
  expect fast.fates.all(fate => fate is not :dropped(_, :replaced(_)))
}
