import ./cue { Update }
import ./sample_form { focus, notice, required, scenario_of, street, town, typed, with_id }

fn sample() -> Scenario {
  cues = [
    with_id(1, focus(street, 0)),
    with_id(2, focus(town, 500)),
    with_id(3, notice(900, "Too long", field: town, occasion: :only_with_field)),
  ]
  scenario_of(cues, speeds: [:usual])
}

test "removing a field removes its focus moves, and keeps its updates, untied" {
  var scenario = sample()
  scenario.remove_field(2)
  expect scenario.cues.map(cue => cue.detail) == [:focus(1), :update(Update { text: "Too long" })]
  scenario.remove_field(1)
  expect scenario.fields.size == 1
}

test "one speed always stays chosen" {
  var scenario = sample()
  scenario.choose_speed(:usual, false)
  scenario.choose_speed(:slowest, true)
  expect scenario.speeds == [:slowest, :usual]
}

test "a new cue gets an id of its own, until the timeline is full" {
  var scenario = sample()
  scenario.remove_cue(2)
  expect scenario.add_cue(0, :focus(1)) == 2
  for id in 4..=60 { expect scenario.add_cue(0, :focus(1)) == id }
  expect scenario.add_cue(0, :focus(1)) is none
}

test "a saved scenario reads back, unless it has been damaged" {
  saved = json.encode(sample())
  expect json.try_decode<Scenario>(saved) == sample()
  (good, bad) = each(
    (`"id":3`, `"id":1`),
    (`"field":2`, `"field":9`),
    (`"field":2,`, " "),
    (`["usual"]`, `[]`),
    (`"at":500`, `"at":-1`),
    (`Too long`, ` `),
  )
  expect json.try_decode<Scenario>(saved.replace(good, bad)) is none
}

test "the form takes eight fields, and no more" {
  var scenario = sample()
  for _ in 0..7 { scenario.add_field() }
  expect scenario.fields.map(field => field.id) == [1, 2, 3, 4, 5, 6, 7, 8]
}

fn opens_with(cues: List<Cue>) -> Bool {
  saved = json.encode(scenario_of([]))
  json.try_decode<Scenario>(saved.replace(`"cues":[]`, "\"cues\":{json.encode(cues)}")) is not none
}

test "a file can't require typing" {
  expect opens_with([typed(0, "a")]) and not opens_with([required(typed(0, "a"))])
}

test "a file can't have more than 60 events" {
  cues = List.filled_by(61, id => with_id(id, focus(street, 120_000)))
  expect opens_with(cues[..60]) and not opens_with(cues)
}
