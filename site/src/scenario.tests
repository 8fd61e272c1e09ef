import ./cue { Update }

fn sample() -> Scenario {
  Scenario {
    title: "Form",
    fields: [Field { id: 1, label: "Name" }, Field { id: 2, label: "Town" }],
    cues: [
      Cue { id: 1, at: 0, detail: :focus(1) },
      Cue { id: 2, at: 500, detail: :focus(2) },
      Cue {
        id: 3,
        at: 900,
        detail: :update(Update { text: "Too long", field: 2, occasion: :only_with_field }),
      },
    ],
    rules: Rules {},
    speeds: [:usual],
  }
}

test "removing a field removes its focus moves, and keeps its updates, untied" {
  var scenario = sample()
  scenario.remove_field(2)
  expect scenario.cues.map(cue => cue.detail) == [:focus(1), :update(Update { text: "Too long" })]
  scenario.remove_field(1)
  expect scenario.fields.size == 1
}

test "one speed always stays chosen" {
  var scenario = sample()
  scenario.choose_speed(:usual, false)
  scenario.choose_speed(:slowest, true)
  expect scenario.speeds == [:slowest, :usual]
}

test "a new cue gets an id of its own, until the timeline is full" {
  var scenario = sample()
  scenario.remove_cue(2)
  expect scenario.add_cue(0, :focus(1)) == 2
  for id in 4..=60 { expect scenario.add_cue(0, :focus(1)) == id }
  expect scenario.add_cue(0, :focus(1)) is none
}

test "a saved scenario reads back, unless it has been damaged" {
  saved = json.encode(sample())
  expect json.try_decode<Scenario>(saved) == sample()
  (good, bad) = each(
    (`"id":3`, `"id":1`),
    (`"field":2`, `"field":9`),
    (`"field":2,`, " "),
    (`["usual"]`, `[]`),
    (`"at":500`, `"at":-1`),
    (`Too long`, ` `),
  )
  expect json.try_decode<Scenario>(saved.replace(good, bad)) is none
}

test "the form takes eight fields, and no more" {
  var scenario = sample()
  for _ in 0..7 { scenario.add_field() }
  expect scenario.fields.map(field => field.id) == [1, 2, 3, 4, 5, 6, 7, 8]
}

fn opens_with(cues: List<Cue>) -> Bool {
  saved = json.encode(Scenario { ..sample(), cues: [] })
  json.try_decode<Scenario>(saved.replace(`"cues":[]`, "\"cues\":{json.encode(cues)}")) is not none
}

test "a file can't require typing" {
  typing = Cue { id: 1, at: 0, detail: :typing(Typing { keys: "a" }) }
  expect opens_with([typing]) and not opens_with([Cue { ..typing, is_required: true }])
}

test "a file can't have more than 60 events" {
  cues = List.filled_by(61, id => Cue { id, at: 120_000, detail: :focus(1) })
  expect opens_with(cues[..60]) and not opens_with(cues)
}
