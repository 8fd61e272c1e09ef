import ./cue { Keys, Wording }
import ./examples { Example }
import ./message { Fate, Passage }
import ./outcome
import ./plain_script { plain_messages }
import ./reader
import ./rehearsal { Rehearsal }
import ./rules { Preset, Rules }
import ./sample_form {
  advice_id, error_id, focus, notice, required, scenario_of, street, street_advice, street_and_town,
  street_error, town, typed, urgent, with_id,
}
import ./sketch { Sketch }

test "each cue says its words, and goes stale when the page moves on" {
  messages = messages_of(Example.timeout.scenario())
  expect messages.map(message => (message.at, message.text(), message.stale_at else -1)) == [
    (0, "Postcode, edit text", 12_000),
    (1500, "N", 12_000),
    (2000, "1", 12_000),
    (2500, "9", 12_000),
    (3500, "There is a problem. Enter your full postcode", -1),
    (4500, "Draft saved", 6500),
    (6300, "Your session ends in five minutes", 11_300),
    (6600, "Finding your address", 8600),
    (8700, "No address found", 11_700),
    (12_000, "Continue, button", -1),
  ]
}

fn echoes(keys: Keys, echo: Echo) -> List<Text> {
  scenario = scenario_of([typed(0, keys, pace: :steady)], rules: Rules { echo })
  messages_of(scenario).map(message => message.text())
}

expect echoes("é b", :characters) == ["é", "space", "b"]
expect echoes("ab  cd", :words) == ["", "", "ab", "", "", "cd"]
expect echoes(" a ", :words) == ["", "", "a"]
expect echoes("ab", :silent) == ["", ""]

// What a patient reader says after the first label, if the focus moves on between the 3 and the 8.
fn speech_with_move_to(field: Int) -> List<(Text, Int, Fate)> {
  cues = [focus(street, 0), typed(2000, "5338012", pace: :steady), focus(field, 2750)]
  scenario = scenario_of(cues, rules: Preset.patient.rules(), speeds: [:usual])
  messages = messages_of(scenario)
  fates = reader.read_aloud(messages, scenario.rules, :usual).fates
  var speech = List<(Text, Int, Fate)>()
  for index, message in messages {
    if index > 0 and not message.words.is_empty() {
      speech.push((message.text(), message.at, fates[index]))
    }
  }

  speech
}

test "a word's echo ends where the typing goes on in another field" {
  expect speech_with_move_to(town) == [
    ("533", 2500, :heard(2500, 3400)),
    ("Town, edit text", 2750, :heard(3400, 4300)),
    ("8012", 3500, :heard(4300, 5500)),
  ]
}

test "a focus move to the same field doesn't end a word" {
  expect speech_with_move_to(street)
    == [("Street, edit text", 2750, :heard(2750, 3650)), ("5338012", 3500, :heard(3650, 5750))]
}

// Half of these fall on a key, and the rest between two.
type HalfKeys = Int where 0 <= it <= 20
type Moves = List<(HalfKeys, Bool)> where it.size <= 6

test "the words echoed in a field are just what the form shows there" (moves: Moves) {
  var cues: List<Cue> = [typed(0, "533 80é  12")]
  for (half_keys, is_street) in moves {
    field = if is_street { street } else { town }
    cues.push(with_id(cues.size, focus(field, half_keys * 50)))
  }

  scenario = scenario_of(cues, rules: Rules { echo: :words }, speeds: [:usual])
  keys = messages_of(scenario).filter(message => message.track == :typing)
  for field in [street, town] {
    echoed = keys.filter(key => form.focus_at(form.focus_moves(scenario), key.at) == field)
    expect echoed.map(key => key.text()).join("")
      == form.typed_text(scenario, field, 1000).replace(" ", "")
  }
}

test "a hint is part of a focus move's message" {
  alone =
    Rehearsal(scenario_of([focus(street, 0)], fields: street_and_town(hint: "Like 12B Half-Acre")))
  expect alone.messages.map(message => message.text()) == ["Street, edit text Like 12B Half-Acre"]
  expect alone.runs[0].fates == [:heard(0, 3600)]

  left = Rehearsal(
    scenario_of(
      [focus(street, 0), focus(town, 2000)],
      fields: street_and_town(hint: "Like 12B Half-Acre"),
    )
  )
  ending = outcome.outcome_of_message(left.messages, 0, left.runs[0].fates[0])
  expect ending.headline == "Cut off at “12B”"
  expect ending.reason == "word 5 of 6, by the focus move at 2 s"
}

test "a focus move says the label, the role, the hint and then the tied updates, oldest first" {
  cues = [
    street_advice(:also_with_field),
    street_error(:only_with_field),
    focus(street, 5000),
    focus(town, 9000),
  ]
  messages = messages_of(scenario_of(cues, fields: street_and_town(hint: "Like 12B Half-Acre")))
  expect messages.map(message => message.text()) == [
    "Use capital letters",
    "Street, edit text Like 12B Half-Acre Enter your full address Use capital letters",
    "Town, edit text",
  ]
  expect messages[1].passages == [
    Passage { cue: error_id, start: 6, end: 10, beats_before: 9 },
    Passage { cue: advice_id, start: 10, end: 13, beats_before: 13 },
  ]
}

test "cues at one instant go by track, and then in the order that they were added" {
  cues = [
    with_id(1, urgent(notice(0, "alert"))),
    with_id(2, notice(0, "one")),
    with_id(3, notice(0, "another")),
    with_id(4, focus(town, 0)),
  ]
  expect messages_of(scenario_of(cues)).map(message => message.text())
    == ["Town, edit text", "one", "another", "alert"]
}

// Pasted text often has these, and a message that's counted short can pass when it shouldn't.
test "a no-break space parts two words, as any other space does" {
  cues = [focus(1, 0), with_id(1, notice(0, "Pay\u{a0}by\u{202f}1\u{3000}May \u{a0} now"))]
  scenario = scenario_of(cues, fields: [Field { id: 1, label: "Full\u{a0}name\u{a0}" }])
  expect messages_of(scenario).map(message => message.words)
    == [["Full", "name,", "edit", "text"], ["Pay", "by", "1", "May", "now"]]
}

expect echoes("a\u{a0}\u{a0}b", :words) == ["", "a", "", "b"]

test "the longest required update at the latest time keeps all of its words" {
  cue = required(notice(120_000, Wording("abc ".repeat(99) + "last"), stay: 120_000))
  words = List.filled(99, Text("abc")) + ["last"]
  expect messages_of(scenario_of([cue]))
    == [Message(:notice, 120_000, words, stale_at: 240_000, cue: cue.id)]
}

// The proof leaves this to a check in `spoken_words`, which mustn't ever go off.
test "any character that's accepted as wording makes a word" {
  for point in 0..0x11_0000 {
    character = Char.of(point) else continue
    if Wording.of("{character}") is some(wording) { expect words_of(wording).size == 1 }
  }
}

test "the messages agree with those of a plain script" (sketch: Sketch) {
  for scenario in sketch.scenarios() { expect messages_of(scenario) == plain_messages(scenario) }
}
