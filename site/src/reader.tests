import ./message { Track }
import ./plain_reader { parts_said, plain_fates }
import ./rehearsal { Rehearsal }
import ./rules { Preset, QueueLimit }
import ./sample_form {
  answers_saved, focus, four, nine, notice, one, scenario_of, street, town, typed, urgent, with_id,
}
import ./scenario { Scenario }
import ./sketch { Arrival, Rush, messages_from, replacing, rushed }
import ./snapshot

fn say(track: Track, at: Int, text: Str, stale_at: Int? = none) -> Message {
  Message(track, at, text.words().list().map(word => Text(word)), stale_at: stale_at)
}

// At this speed each word takes 100 ms.
fn fates_of(messages: [Message], rules: Rules = Rules {}) -> List<Fate> {
  read_aloud(messages, rules, :fastest).fates
}

expect fates_of([]) == []

test "each digit takes a word's time, and so does each run of letters" {
  (word, length) = each(
    ("HDJ2123F", 600),
    ("£1,250.00", 600),
    ("amina.okafor@example.org", 400),
    ("follow-up", 200),
    ("don’t", 100),
    ("don't", 100),
    ("identification", 100),
    ("1,", 100),
    ("-", 100),
    ("e\u{301}te\u{301}", 100),
  )
  expect fates_of([say(:notice, 0, word)]) == [:heard(0, length)]
}

// Letters, marks and digits of several kinds, both apostrophes, and some that look like those.
const spellings = "aZß请ʼ\u{301}\u{93f}\u{20dd}07٣７'’‘-.,@£½²Ⅳ😀\u{200c}"

test "any word takes the time that the plain reader gives it" (picks: List<u8>) {
  characters = spellings.chars.list()
  word = picks.map(pick => "{characters[pick % characters.size]}").join("")
  message = Message(:notice, 0, [word])
  expect fates_of([message]) == [:heard(0, 100 * parts_said(word))]
}

test "notices wait for each other, in order" {
  messages = [say(:notice, 0, "a b c"), say(:notice, 50, "d"), say(:notice, 50, "e f")]
  expect fates_of(messages) == [:heard(0, 300), :heard(300, 400), :heard(400, 600)]
}

test "an alert behaves as its manner says" {
  messages = [say(:notice, 0, "a b c"), say(:notice, 50, "d"), say(:alert, 150, "e f")]
  cut = Fate.cut(0, 150, 1, 2)
  expect fates_of(messages, Rules { alert: :clears })
    == [cut, :dropped(150, :cleared(2)), :heard(150, 350)]
  expect fates_of(messages, Rules { alert: :cuts_in }) == [cut, :heard(350, 450), :heard(150, 350)]
  expect fates_of(messages, Rules { alert: :goes_next })
    == [:heard(0, 300), :heard(500, 600), :heard(300, 500)]
  expect fates_of(messages, Rules { alert: :waits })
    == [:heard(0, 300), :heard(300, 400), :heard(400, 600)]
}

test "a message that ends just as an alert arrives was heard" {
  expect fates_of([say(:notice, 0, "a b"), say(:alert, 200, "c")])[0] == :heard(0, 200)
  expect fates_of([say(:notice, 0, "a b"), say(:alert, 199, "c")])[0] == :cut(0, 199, 1, 1)
}

test "of two alerts at one instant, the first is cut off at its first word" {
  expect fates_of([say(:alert, 0, "a b"), say(:alert, 0, "c")])
    == [:cut(0, 0, 0, 1), :heard(0, 100)]
}

test "a key that isn't echoed still interrupts" {
  expect fates_of([say(:alert, 0, "a b c"), say(:typing, 200, "")])[0] == :cut(0, 200, 2, 1)
}

test "protected alerts are neither cut off nor cleared" {
  messages = [
    say(:alert, 0, "a b c"), say(:notice, 10, "d"), say(:alert, 20, "e"), say(:focus, 30, "f"),
  ]
  expect fates_of(messages, Rules { focus: :clears, protects_alerts: true })
    == [:heard(0, 300), :dropped(20, :cleared(2)), :heard(300, 400), :heard(400, 500)]
}

test "a stale message is skipped only if the rules say so" {
  messages = [
    say(:notice, 0, "a b c"),
    say(:notice, 10, "d", stale_at: 300),
    say(:notice, 20, "e", stale_at: 301),
  ]
  expect fates_of(messages)[1] == :heard(300, 400)
  expect fates_of(messages, Rules { skips_stale: true })
    == [:heard(0, 300), :dropped(300, :out_of_date), :heard(300, 400)]
}

test "a full queue turns away new notices, and nothing else" {
  messages = [
    say(:notice, 0, "a"), say(:notice, 0, "b"), say(:notice, 20, "c"), say(:alert, 30, "d"),
  ]
  expect fates_of(messages, Rules { alert: :waits, queue_limit: 1 })
    == [:heard(0, 100), :heard(100, 200), :dropped(20, :queue_full), :heard(200, 300)]
}

test "the queue holds just as many notices as its limit, besides the one being spoken" {
  limit = each(1..=5)
  fates = fates_of(List.filled(8, say(:notice, 0, "a")), Rules { queue_limit: QueueLimit(limit) })
  expect fates
    == List.filled_by(limit + 1, i => Fate.heard(i * 100, i * 100 + 100))
      + List.filled(7 - limit, Fate.dropped(0, :queue_full))
}

// From here to the generated tests, the reader keeps only a field's latest notice.

fn keeping_latest(rules: Rules) -> Rules { Rules { ..rules, keeps_latest_notice: true } }

const typical = keeping_latest(Preset.typical.rules())
const patient = keeping_latest(Preset.patient.rules())

// What becomes of the messages after `answers_saved`, which is always heard until 2 s.
fn fates_in(scenario: Scenario) -> List<Fate> {
  fates = Rehearsal(scenario).runs[0].fates
  expect fates[0] == :heard(0, 2000)
  fates[1..]
}

const both_heard: List<Fate> = [:heard(2000, 3200), :heard(3200, 4400)]
const first_replaced: List<Fate> = [:dropped(1000, :replaced(2)), :heard(2000, 3200)]

test "each waiting notice is replaced by the next, unless the switch is off" {
  var scenario = scenario_of([answers_saved, nine(), four(), one()], rules: typical)
  expect fates_in(scenario)
    == [:dropped(1000, :replaced(2)), :dropped(1500, :replaced(3)), :heard(2000, 3200)]
  scenario.rules.keeps_latest_notice = false
  expect fates_in(scenario) == both_heard + [Fate.heard(4400, 5600)]
}

test "a notice that has begun, even at that very instant, isn't replaced" {
  expect fates_in(scenario_of([answers_saved, nine(), four(at: 1900)], rules: typical))
    == [:dropped(1900, :replaced(2)), :heard(2000, 3200)]
  expect fates_in(scenario_of([answers_saved, nine(), four(at: 2000)], rules: typical))
    == both_heard
}

test "of two notices that come together and have to wait, the one that was added last is kept" {
  expect fates_in(scenario_of([answers_saved, four(), with_id(1, nine(at: 1000))], rules: typical))
    == first_replaced
}

test "notices under different fields, or at the foot of the form, are all heard" {
  expect fates_in(scenario_of([answers_saved, nine(), four(field: town)], rules: typical))
    == both_heard
  expect fates_in(
    scenario_of([answers_saved, nine(field: none), four(field: none)], rules: typical)
  ) == both_heard
}

test "an urgent alert neither replaces nor is replaced" {
  expect fates_in(scenario_of([answers_saved, nine(), urgent(four())], rules: patient))
    == both_heard.reversed()
  expect fates_in(scenario_of([answers_saved, urgent(nine()), four()], rules: patient))
    == both_heard
  expect fates_in(scenario_of([answers_saved, urgent(nine()), urgent(four())], rules: patient))
    == both_heard
}

test "an update that's read only with its field neither replaces nor is replaced" {
  expect fates_in(
    scenario_of([answers_saved, nine(), four(occasion: :only_with_field)], rules: typical)
  ) == [:heard(2000, 3200)]
  expect fates_in(
    scenario_of([answers_saved, nine(occasion: :only_with_field), four()], rules: typical)
  ) == [:heard(2000, 3200)]
}

test "a full queue takes a replacement, and turns away any other notice" {
  rules = Rules { ..typical, queue_limit: 1 }
  expect fates_in(scenario_of([answers_saved, nine(), four()], rules: rules)) == first_replaced
  expect fates_in(scenario_of([answers_saved, nine(), four(field: town)], rules: rules))
    == [:heard(2000, 3200), :dropped(1000, :queue_full)]
}

test "a focus move still reads a tied notice that was replaced" {
  cues = [answers_saved, nine(occasion: :also_with_field), four(), focus(street, 5000)]
  expect speech_in(scenario_of(cues, rules: typical))
    == [("Four streets match", 3200), ("Street, edit text Nine streets match", 7400)]
}

// What's said after `answers_saved`, in order, with the time that each ends.
fn speech_in(scenario: Scenario) -> List<(Text, Int)> {
  rehearsal = Rehearsal(scenario)
  var speech = List<(Text, Int)>()
  for index, message in rehearsal.messages {
    if index > 0
        and not message.words.is_empty()
        and rehearsal.runs[0].fates[index] is :heard(_, to) {
      speech.push((message.text(), to))
    }
  }

  speech.sorted_by(it => it.1)
}

fn queue_in(scenario: Scenario, time: Int) -> List<Text> {
  rehearsal = Rehearsal(scenario)
  now = snapshot.snapshot_at(rehearsal.messages, rehearsal.runs[0], scenario.rules, time)
  now.queue.map(index => rehearsal.messages[index].text())
}

test "the newer notice takes the older one's place, ahead of an echo that came between them" {
  scenario = scenario_of([answers_saved, nine(), four(), typed(600, "Mill")], rules: patient)
  expect speech_in(scenario) == [("Four streets match", 3200), ("Mill", 3600)]
  expect queue_in(scenario, 950) == ["Nine streets match", "Mill"]
  expect queue_in(scenario, 1000) == ["Four streets match", "Mill"]
}

test "a place is handed on by each replacement, and stays behind what was ahead of it" {
  cues = [
    answers_saved,
    typed(100, "Old"),
    nine(),
    typed(600, "Mill"),
    four(),
    typed(1100, "Road"),
    one(),
  ]
  expect speech_in(scenario_of(cues, rules: patient))
    == [("Old", 2400), ("One street matches", 3600), ("Mill", 4000), ("Road", 4400)]
}

test "a replacement never passes another notice, and goes right behind the last of them" {
  other = notice(1000, "Two towns match", field: each(some(town), none))
  cues = [answers_saved, nine(), typed(600, "Mill"), other, typed(1100, "Road"), one()]
  scenario = scenario_of(cues, rules: patient)
  expect speech_in(scenario)
    == [("Mill", 2400), ("Two towns match", 3600), ("One street matches", 4800), ("Road", 5200)]
  expect queue_in(scenario, 1500) == ["Mill", "Two towns match", "One street matches", "Road"]
}

test "a notice that was turned away doesn't hold a replacement back" {
  cues = [answers_saved, nine(), typed(600, "Mill"), four(field: town), one()]
  scenario = scenario_of(cues, rules: Rules { ..patient, queue_limit: 1 })
  expect speech_in(scenario) == [("One street matches", 3200), ("Mill", 3600)]
  expect queue_in(scenario, 1500) == ["One street matches", "Mill"]
}

test "the reader agrees with a plain one at every speed" (arrivals: List<Arrival>, rules: Rules) {
  for speed in Speed.all {
    messages = messages_from(arrivals, speed)
    expect read_aloud(messages, rules, speed).fates == plain_fates(messages, rules, speed)
  }
}

test "the reader agrees with a plain one when notices pile up" (
  rushes: List<Rush>,
  drawn: Rules,
  speed: Speed,
) {
  messages = messages_from(rushed(rushes), speed)
  for rules in replacing(drawn) {
    expect read_aloud(messages, rules, speed).fates == plain_fates(messages, rules, speed)
  }
}
