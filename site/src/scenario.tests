import ./cue { Update }
import ./rehearsal { Rehearsal }
import ./sample_form { focus, notice, required, scenario_of, street, town, typed, with_id }

fn sample() -> Scenario {
  cues = [
    with_id(1, focus(street, 0)),
    with_id(2, focus(town, 500)),
    with_id(3, notice(900, "Too long", field: town, occasion: :only_with_field)),
  ]
  scenario_of(cues, speeds: [:usual])
}

test "removing a field removes its focus moves, and keeps its updates, untied" {
  var scenario = sample()
  scenario.remove_field(2)
  expect scenario.cues.map(cue => cue.detail) == [:focus(1), :update(Update { text: "Too long" })]
  scenario.remove_field(1)
  expect scenario.fields.size == 1
}

test "one speed always stays chosen" {
  var scenario = sample()
  scenario.choose_speed(:usual, false)
  scenario.choose_speed(:slowest, true)
  expect scenario.speeds == [:slowest, :usual]
}

test "a new cue gets an id of its own, until the timeline is full" {
  var scenario = sample()
  scenario.remove_cue(2)
  expect scenario.add_cue(0, :focus(1)) == 2
  for id in 4..=60 { expect scenario.add_cue(0, :focus(1)) == id }
  expect scenario.add_cue(0, :focus(1)) is none
}

test "a saved scenario reads back, unless it has been damaged" {
  saved = json.encode(sample())
  expect json.try_decode<Scenario>(saved) == sample()
  (good, bad) = each(
    (`"id":3`, `"id":1`),
    (`"field":2`, `"field":9`),
    (`"field":2,`, " "),
    (`["usual"]`, `[]`),
    (`"at":500`, `"at":-1`),
    (`Too long`, ` `),
  )
  expect json.try_decode<Scenario>(saved.replace(good, bad)) is none
}

test "the form takes eight fields, and no more" {
  var scenario = sample()
  for _ in 0..7 { scenario.add_field() }
  expect scenario.fields.map(field => field.id) == [1, 2, 3, 4, 5, 6, 7, 8]
}

fn opens_with(cues: List<Cue>) -> Bool {
  saved = json.encode(scenario_of([]))
  json.try_decode<Scenario>(saved.replace(`"cues":[]`, "\"cues\":{json.encode(cues)}")) is not none
}

test "a file can't require typing" {
  expect opens_with([typed(0, "a")]) and not opens_with([required(typed(0, "a"))])
}

test "a file can't have more than 60 events" {
  cues = List.filled_by(61, id => with_id(id, focus(street, 120_000)))
  expect opens_with(cues[..60]) and not opens_with(cues)
}

// A file as the page saved it before there were hints and ties.
const older_file = concat([
  `{"title":"Pay","fields":[{"id":1,"label":"Card","control":"text"},`,
  `{"id":2,"label":"Help","control":"link"}],"cues":[`,
  `{"id":1,"at":0,"detail":{"focus":1},"is_required":false},`,
  `{"id":2,"at":1500,"detail":{"typing":{"keys":"4 2","pace":"slow"}},"is_required":false},`,
  `{"id":3,"at":1900,"detail":{"update":{"text":"Card is too short","is_urgent":true,`,
  `"field":1,"stay":3000}},"is_required":true}],`,
  `"rules":{"focus":"cuts_in","typing":"clears","alert":"goes_next","echo":"words",`,
  `"protects_alerts":false,"skips_stale":true,"queue_limit":2},"speeds":["slow","fast"]}`,
]).utf8_lossy()

test "work from before hints and ties opens, with the same outcomes and verdict" {
  scenario = json.decode<Scenario>(older_file)
  expect scenario.fields.all(field => field.hint is none) and not scenario.rules.keeps_latest_notice
  expect scenario.cues[2].detail is :update(update) and update.occasion == :on_appearing
  rehearsal = Rehearsal(scenario)
  expect rehearsal.runs.map(run => run.fates[rehearsal.own_message(3) else 0])
    == [:cut(1900, 2000, 0, 3), :cut(1900, 2000, 0, 3)]
  expect rehearsal.verdict() == :failed(1, 1)
}

// A file with every part of the format.
const saved_file = older_file
  .replace(`"control":"text"`, `"control":"text","hint":"On its front"`)
  .replace(`"stay":3000`, `"stay":3000,"occasion":"also_with_field"`)
  .replace(`"queue_limit":2`, `"queue_limit":2,"keeps_latest_notice":true`)

expect json.try_decode<Scenario>(saved_file).map(it => json.encode(it)) == saved_file

test "a file with one byte changed is either refused or can be rehearsed" {
  var opened = 0
  for position in 0..saved_file.size {
    for replacement in ["", "0", "2", "9", "-", " ", "é"] {
      damaged = saved_file[..position] + replacement + saved_file[position + 1..]
      scenario = json.try_decode<Scenario>(damaged) else continue
      expect Rehearsal(scenario).runs.size == 2
      opened += 1
    }
  }

  expect opened > 100
}
