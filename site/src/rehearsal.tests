import json
import ./address_form { address_form, focus, postcode, town }
import ./cue { Start }
import ./examples { Example }
import ./outcome
import ./phone_form { interrupted_alert }
import ./plain_reader { plain_fates }
import ./plain_script { plain_failures, plain_messages }
import ./sketch { Sketch }

test "the error finishes at two speeds of three, so it fails" {
  rehearsal = Rehearsal(Example.timeout.scenario())

  // It has eight words and starts at 3.5 s, and the alert comes at 6.3 s.
  expect rehearsal.runs.map(run => run.fates[4])
    == [:cut(3500, 6300, 7, 6), :heard(3500, 5900), :heard(3500, 4700)]
  expect rehearsal.failures().map(cue => cue.id) == [3]
  expect rehearsal.verdict() == :failed(1, 2)
}

test "a phone number is cut off at a slow speed, and heard at a fast one" {
  rehearsal = Rehearsal(interrupted_alert("Call 03001234567 today", 1500, [:slow, :fastest]))
  expect rehearsal.runs.map(run => run.fates[0]) == [:cut(0, 1500, 1, 1), :heard(0, 1300)]
  expect rehearsal.verdict() == :failed(1, 1)
}

test "a number is unfinished until its last digit has had its time" {
  (focus_at, fate, verdict) = each(
    (Start(4700), Fate.cut(0, 4700, 1, 1), Verdict.failed(1, 1)),
    (Start(4800), Fate.cut(0, 4800, 2, 1), Verdict.failed(1, 1)),
    (Start(5200), Fate.heard(0, 5200), Verdict.passed(1)),
  )
  rehearsal = Rehearsal(interrupted_alert("Call 03001234567 today", focus_at, [:slow]))
  expect rehearsal.runs[0].fates[0] == fate and rehearsal.verdict() == verdict
}

test "a hint is part of a focus move's message" {
  alone = Rehearsal(address_form([focus(postcode, 0)], hint: "Like N19 4AB"))
  expect alone.messages.map(message => message.text()) == ["Postcode, edit text Like N19 4AB"]
  expect alone.runs[0].fates == [:heard(0, 3600)]

  left = Rehearsal(address_form([focus(postcode, 0), focus(town, 2000)], hint: "Like N19 4AB"))
  ending = outcome.outcome_of(left.messages, 0, left.runs[0].fates[0])
  expect ending.headline == "Cut off at “N19”"
  expect ending.reason == "word 5 of 6, by the focus move at 2 s"
}

test "only the chosen speeds count" {
  var scenario = Example.timeout.scenario()
  scenario.choose_speed(:slow, false)
  expect Rehearsal(scenario).verdict() == :passed(2)
}

expect Rehearsal(Example.blank.scenario()).verdict() == :nothing_required
expect Rehearsal(Example.typing.scenario()).verdict() == :failed(1, 1)
expect Rehearsal(Example.search.scenario()).verdict() == :failed(1, 1)

test "each run's lost and stale messages are counted" {
  rehearsal = Rehearsal(Example.timeout.scenario())
  tallies = rehearsal.runs.map(run => outcome.tally(rehearsal.messages, run.fates))
  expect tallies.map(tally => (tally.messages.lost, tally.messages.stale))
    == [(2, 1), (1, 0), (0, 0)]
}

test "a scenario's runs and verdict agree with the plain script and reader" (sketch: Sketch) {
  scenario = sketch.scenario()
  (rehearsal, messages) = (Rehearsal(scenario), plain_messages(scenario))
  expect rehearsal.runs == scenario.speeds.map(speed => Run {
    speed,
    fates: plain_fates(messages, scenario.rules, speed),
  })

  (failing, required) = (plain_failures(scenario), scenario.cues.count(cue => cue.is_required))
  expect rehearsal.failures().map(cue => cue.id).sorted() == failing.sorted()
  match rehearsal.verdict() {
    :nothing_required => expect required == 0
    :passed(total) => expect total == required and total > 0 and failing.is_empty()
    :failed(lost, total) => expect total == required and lost == failing.size and lost > 0
  }
}

// A file as the page saves it, with every part of the format.
const saved_file = concat([
  `{"title":"Pay","fields":[{"id":1,"label":"Card","control":"text"},`,
  `{"id":2,"label":"Help","control":"link"}],"cues":[`,
  `{"id":1,"at":0,"detail":{"focus":1},"is_required":false},`,
  `{"id":2,"at":1500,"detail":{"typing":{"keys":"4 2","pace":"slow"}},"is_required":false},`,
  `{"id":3,"at":1900,"detail":{"update":{"text":"Card is too short","is_urgent":true,`,
  `"field":1,"stay":3000}},"is_required":true}],`,
  `"rules":{"focus":"cuts_in","typing":"clears","alert":"goes_next","echo":"words",`,
  `"protects_alerts":false,"skips_stale":true,"queue_limit":2},"speeds":["slow","fast"]}`,
]).utf8_lossy()

expect json.try_decode<Scenario>(saved_file).map(it => Rehearsal(it).verdict()) == :failed(1, 1)

test "a file with one byte changed is either refused or can be rehearsed" {
  var opened = 0
  for position in 0..saved_file.size {
    for replacement in ["", "0", "2", "9", "-", " ", "é"] {
      damaged = saved_file[..position] + replacement + saved_file[position + 1..]
      scenario = json.try_decode<Scenario>(damaged) else continue
      expect Rehearsal(scenario).runs.size == 2
      opened += 1
    }
  }

  expect opened > 100
}
