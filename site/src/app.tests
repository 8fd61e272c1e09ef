import test_tabs { css, open_tab, wait }
import ./cue { Cue, Detail, Field, Typing, Update, Wording }
import ./examples { Example }
import ./rules { Speed }
import ./tabs { open_scenario }

with test_tabs

test "the page fits a phone" {
  tab = open_tab("/")
  tab.resize(390, 800)
  tab.click(css("#cue-3"))
  tab.click(each("Screen reader", "Event", "Form"))
  expect not tab.overflows_horizontally(css("html"))
}

test "a double click on a track adds a cue there" {
  tab = open_tab("/")
  tab.double_click(css(".track-typing .cues"))
  expect tab.value("Happens at, in seconds") == "7.5"
}

test "the browser's own voice can be turned on" {
  tab = open_tab("/")
  tab.click("Sound")
  tab.click("Play")
  wait(300ms)
  tab.click("Pause")
  expect tab.texts(css(".saying")) == ["Your"]
}

test "the largest scenario is drawn, and takes no more cues" {
  set_time_limit(120s)
  var scenario = Example.blank.scenario()
  scenario.rules.typing = :waits
  for speed in Speed.all { scenario.choose_speed(speed, true) }
  for index in 0..60 {
    _ = scenario.add_cue(index * 2000, :typing(Typing { keys: "a".repeat(60) }))
  }

  tab = open_scenario(scenario)
  tab.click("Add urgent alert")
  expect tab.has_text(css(".toast"), "The timeline is full. It holds 60 events.")
  expect tab.count(css(".speed-slowest .utterance")) == 3600
}

test "the longest focus moves are drawn and judged" {
  set_time_limit(120s)
  longest = Wording("a ".repeat(200))
  var scenario = Example.blank.scenario()
  scenario.put_field(Field { id: 1, label: longest, hint: longest })
  for speed in Speed.all { scenario.choose_speed(speed, true) }
  update = Update { text: longest, field: 1, occasion: :only_with_field }
  scenario.cues = List.filled_by(60, id => Cue {
    id,
    at: id * 2000,
    detail: if id < 30 { :update(update) } else { :focus(1) },
    is_required: true,
  })

  // Each focus move cuts off the one before it, and the last reads all thirty updates.
  tab = open_scenario(scenario)
  expect tab.is_visible("Failing: 29 of 60 required messages")
  expect tab.has_text(css(".verdict"), "word 5 of 6402, by the focus move at 62 s.")
}

test "the most replacements are drawn and judged" {
  set_time_limit(120s)
  var scenario = Example.blank.scenario()
  scenario.rules.keeps_latest_notice = true
  for speed in Speed.all { scenario.choose_speed(speed, true) }
  detail = Detail.update(Update { text: Wording("a ".repeat(200)), field: 1 })
  scenario.cues = List.filled_by(60, id => Cue { id, at: id * 100, detail, is_required: true })

  // The first is still being spoken when the last comes, so only those two are heard.
  tab = open_scenario(scenario)
  expect tab.is_visible("Failing: 58 of 60 required messages")
  expect tab.texts(css(".speed small")) == List.filled(6, Text("58 lost, 0 stale"))
}

test "random use doesn't break the page" {
  set_time_limit(120s)
  tab = open_tab("/")
  tab.set_frame_rate(4)
  tab.run_random_steps(120)
}
