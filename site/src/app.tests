import test_tabs { becomes_true, css, open_tab }
import ./cue { Field, Keys, Start, Wording }
import ./rules { Rules, Speed }
import ./sample_form { focus, notice, required, scenario_of, street, typed }
import ./tabs { open_scenario }

with test_tabs

test "README.md's example runs as it's shown" {
  tab = open_tab("/")
  expect tab.texts(css(".verdict :is(strong, p)")) == [
    "Failing: 1 of 2 required messages",
    "There is a problem. Enter your full postcode at 150 wpm. Cut off at “postcode”: word 8 of 8, by the urgent alert at 6.3 s.",
  ]
  tab.click("Show me")
  expect tab.texts(css(".clock")) == ["6.25 s"]
  expect tab.texts(css(".saying")) == ["full"] and tab.texts(css(".never_said")) == ["postcode"]
  tab.click("Try a delay")
  expect becomes_true(1s, () => tab.is_visible("Passing: 2 of 2 required messages"))
  expect tab.has_text(css(".toast"), "“Your session ends in five minutes” now comes 0.4 s later.")
}

test "the page fits a phone" {
  tab = open_tab("/")
  tab.resize(390, 800)
  tab.click(css("#cue-3"))
  tab.click(each("Screen reader", "Event", "Form"))
  expect not tab.overflows_horizontally(css("html"))
}

test "the largest scenario is drawn, and takes no more cues" {
  set_time_limit(120s)
  cues = List.filled_by(60, i => typed(Start(i * 2000), Keys("a".repeat(60)), pace: :steady))
  tab = open_scenario(scenario_of(cues, rules: Rules { typing: :waits }, speeds: Speed.all))
  tab.click("Add urgent alert")
  expect tab.has_text(css(".toast"), "The timeline is full. It holds 60 events.")
  expect tab.count(css(".speed-slowest .utterance")) == 3600
}

test "the longest focus moves are drawn and judged" {
  set_time_limit(120s)
  longest = Wording("a ".repeat(200))
  updates =
    List.filled_by(30, i => notice(Start(i * 2000), longest, field: 1, occasion: :only_with_field))
  moves = List.filled_by(30, i => focus(1, Start(60_000 + i * 2000)))
  fields: List<Field> = [Field { id: 1, label: longest, hint: longest }]
  scenario = scenario_of((updates + moves).map(required), speeds: Speed.all, fields: fields)

  // Each focus move cuts off the one before it, and the last reads all thirty updates.
  tab = open_scenario(scenario)
  expect tab.is_visible("Failing: 29 of 60 required messages")
  expect tab.has_text(css(".verdict"), "word 5 of 6402, by the focus move at 62 s.")
}

test "the most replacements are drawn and judged" {
  set_time_limit(120s)
  longest = Wording("a ".repeat(200))
  cues = List.filled_by(60, i => required(notice(Start(i * 100), longest, field: street)))
  scenario = scenario_of(cues, rules: Rules { keeps_latest_notice: true }, speeds: Speed.all)

  // The first is still being spoken when the last comes, so only those two are heard.
  tab = open_scenario(scenario)
  expect tab.is_visible("Failing: 58 of 60 required messages")
  expect tab.texts(css(".speed small")) == List.filled(6, Text("58 lost, 0 stale"))
}

test "random use doesn't break the page" {
  set_time_limit(120s)
  tab = open_tab("/")
  tab.set_frame_rate(4)
  tab.run_random_steps(120)
}
