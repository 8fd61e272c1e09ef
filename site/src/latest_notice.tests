// Whole scenarios in which a field's latest notice is kept.
import ./examples { Example }
import ./message { Fate }
import ./rehearsal { Rehearsal }
import ./rules { Preset, Rules }
import ./sample_form {
  answers_saved, focus, four, nine, notice, one, scenario_of, street, town, typed, urgent, with_id,
}
import ./scenario { Scenario }
import ./snapshot

fn keeping_latest(rules: Rules) -> Rules { Rules { ..rules, keeps_latest_notice: true } }

const typical = keeping_latest(Preset.typical.rules())
const patient = keeping_latest(Preset.patient.rules())

// What becomes of the messages after `answers_saved`, which is always heard until 2 s.
fn fates_in(scenario: Scenario) -> List<Fate> {
  fates = Rehearsal(scenario).runs[0].fates
  expect fates[0] == :heard(0, 2000)
  fates[1..]
}

const both_heard: List<Fate> = [:heard(2000, 3200), :heard(3200, 4400)]
const first_replaced: List<Fate> = [:dropped(1000, :replaced(2)), :heard(2000, 3200)]

test "the switch is off in every preset and example" {
  expect Preset.all.all(preset => not preset.rules().keeps_latest_notice)
  expect Example.all.all(example => not example.scenario().rules.keeps_latest_notice)
}

test "in the search box, the second count is replaced at the two slower speeds" {
  var scenario = Example.search.scenario()
  scenario.rules.keeps_latest_notice = true
  rehearsal = Rehearsal(scenario)
  [count, newer, answer] = [4, 5, 6].filter_map(id => rehearsal.own_message(id)) else {
    panic("each sends a message")
  }

  [slow, usual, fast] = rehearsal.runs else panic("it has three speeds")
  expect slow.fates[count] == :dropped(4400, :replaced(newer))
  expect usual.fates[count] == :dropped(4400, :replaced(newer))
  expect usual.fates[answer] == :heard(6600, 8400)
  expect fast.fates.all(fate => fate is not :dropped(_, :replaced(_)))
}

test "each waiting notice is replaced by the next, unless the switch is off" {
  var scenario = scenario_of([answers_saved, nine(), four(), one()], rules: typical)
  expect fates_in(scenario)
    == [:dropped(1000, :replaced(2)), :dropped(1500, :replaced(3)), :heard(2000, 3200)]
  scenario.rules.keeps_latest_notice = false
  expect fates_in(scenario) == both_heard + [Fate.heard(4400, 5600)]
}

test "a notice that has begun, even at that very instant, isn't replaced" {
  expect fates_in(scenario_of([answers_saved, nine(), four(at: 1900)], rules: typical))
    == [:dropped(1900, :replaced(2)), :heard(2000, 3200)]
  expect fates_in(scenario_of([answers_saved, nine(), four(at: 2000)], rules: typical))
    == both_heard
}

test "of two notices that come together and have to wait, the one that was added last is kept" {
  expect fates_in(scenario_of([answers_saved, four(), with_id(1, nine(at: 1000))], rules: typical))
    == first_replaced
}

test "notices under different fields, or at the foot of the form, are all heard" {
  expect fates_in(scenario_of([answers_saved, nine(), four(field: town)], rules: typical))
    == both_heard
  expect fates_in(
    scenario_of([answers_saved, nine(field: none), four(field: none)], rules: typical)
  ) == both_heard
}

test "an urgent alert neither replaces nor is replaced" {
  expect fates_in(scenario_of([answers_saved, nine(), urgent(four())], rules: patient))
    == both_heard.reversed()
  expect fates_in(scenario_of([answers_saved, urgent(nine()), four()], rules: patient))
    == both_heard
  expect fates_in(scenario_of([answers_saved, urgent(nine()), urgent(four())], rules: patient))
    == both_heard
}

test "an update that's read only with its field neither replaces nor is replaced" {
  expect fates_in(
    scenario_of([answers_saved, nine(), four(occasion: :only_with_field)], rules: typical)
  ) == [:heard(2000, 3200)]
  expect fates_in(
    scenario_of([answers_saved, nine(occasion: :only_with_field), four()], rules: typical)
  ) == [:heard(2000, 3200)]
}

test "a full queue takes a replacement, and turns away any other notice" {
  rules = Rules { ..typical, queue_limit: 1 }
  expect fates_in(scenario_of([answers_saved, nine(), four()], rules: rules)) == first_replaced
  expect fates_in(scenario_of([answers_saved, nine(), four(field: town)], rules: rules))
    == [:heard(2000, 3200), :dropped(1000, :queue_full)]
}

test "a focus move still reads a tied notice that was replaced" {
  cues = [answers_saved, nine(occasion: :also_with_field), four(), focus(street, 5000)]
  expect speech_in(scenario_of(cues, rules: typical))
    == [("Four streets match", 3200), ("Street, edit text Nine streets match", 7400)]
}

// What's said after `answers_saved`, in order, with the time that each ends.
fn speech_in(scenario: Scenario) -> List<(Text, Int)> {
  rehearsal = Rehearsal(scenario)
  var speech = List<(Text, Int)>()
  for index, message in rehearsal.messages {
    if index > 0
        and not message.words.is_empty()
        and rehearsal.runs[0].fates[index] is :heard(_, to) {
      speech.push((message.text(), to))
    }
  }

  speech.sorted_by(it => it.1)
}

fn queue_in(scenario: Scenario, time: Int) -> List<Text> {
  rehearsal = Rehearsal(scenario)
  now = snapshot.snapshot_at(rehearsal.messages, rehearsal.runs[0].fates, scenario.rules, time)
  now.queue.map(index => rehearsal.messages[index].text())
}

test "the newer notice takes the older one's place, ahead of an echo that came between them" {
  scenario = scenario_of([answers_saved, nine(), four(), typed(600, "Mill")], rules: patient)
  expect speech_in(scenario) == [("Four streets match", 3200), ("Mill", 3600)]
  expect queue_in(scenario, 950) == ["Nine streets match", "Mill"]
  expect queue_in(scenario, 1000) == ["Four streets match", "Mill"]
}

test "a place is handed on by each replacement, and stays behind what was ahead of it" {
  cues = [
    answers_saved,
    typed(100, "Old"),
    nine(),
    typed(600, "Mill"),
    four(),
    typed(1100, "Road"),
    one(),
  ]
  expect speech_in(scenario_of(cues, rules: patient))
    == [("Old", 2400), ("One street matches", 3600), ("Mill", 4000), ("Road", 4400)]
}

test "a replacement never passes another notice, and goes right behind the last of them" {
  other = notice(1000, "Two towns match", field: each(some(town), none))
  cues = [answers_saved, nine(), typed(600, "Mill"), other, typed(1100, "Road"), one()]
  scenario = scenario_of(cues, rules: patient)
  expect speech_in(scenario)
    == [("Mill", 2400), ("Two towns match", 3600), ("One street matches", 4800), ("Road", 5200)]
  expect queue_in(scenario, 1500) == ["Mill", "Two towns match", "One street matches", "Road"]
}

test "a notice that was turned away doesn't hold a replacement back" {
  cues = [answers_saved, nine(), typed(600, "Mill"), four(field: town), one()]
  scenario = scenario_of(cues, rules: Rules { ..patient, queue_limit: 1 })
  expect speech_in(scenario) == [("One street matches", 3200), ("Mill", 3600)]
  expect queue_in(scenario, 1500) == ["One street matches", "Mill"]
}
