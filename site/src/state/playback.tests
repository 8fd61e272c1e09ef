import test_tabs { css, open_tab, wait }
import ../sample_form { interrupted_alert, scenario_of }
import ../tabs { open_scenario }

with test_tabs

test "the page opens just before the error is cut off" {
  tab = open_tab("/")
  expect tab.texts(css(".clock")) == ["6.25 s"]
  expect tab.texts(css(".said")) == ["There", "is", "a", "problem.", "Enter", "your"]
  expect tab.texts(css(".saying")) == ["full"]
  expect tab.texts(css(".never_said")) == ["postcode"]
  expect tab.texts(css(".queue .text")) == ["Draft saved"]
  expect tab.has_text(css(".queue"), "waited 1.7 s") and tab.is_visible("Will be dropped")
}

test "scrubbing shows the form beside the speech" {
  tab = open_tab("/")
  tab.type("Playhead", "2000")
  expect tab.texts(css(".has-focus")) == ["N1"]
  expect tab.texts(css(".saying")) == ["1"]
  expect tab.count(css(".update")) == 0

  tab.type("Playhead", "8700")
  expect tab.texts(css(".foot .update"))
    == ["Your session ends in five minutes", "No address found"]
  expect tab.texts(css(".saying")) == ["Finding"] and tab.is_visible("Already stale")
  expect tab.texts(css(".queue .text")) == ["No address found"]
  expect tab.texts(css(".past .outcome"))[..3] == ["Heard", "Dropped", "Cut off at “postcode”"]

  tab.type("Playhead", "14000")
  expect tab.texts(css(".has-focus")) == ["Continue"]
  expect tab.is_visible("Silence") and tab.is_visible("The queue is empty.")
}

test "scrubbing stays on a number for as long as its digits take" {
  scenario = scenario_of(interrupted_alert("Call 03001234567 today", 5200))
  tab = open_scenario(scenario)
  for (time, word) in [
    (350, "Call"), (400, "03001234567"), (4700, "03001234567"), (4800, "today"),
  ] {
    tab.type("Playhead", "{time}")
    expect tab.texts(css(".saying")) == [word]
  }
}

test "the preview follows the speed that's picked" {
  tab = open_tab("/")
  tab.click(css(".speed-usual button"))
  expect tab.is_visible("In the ear, at 200 words a minute")
  expect tab.texts(css(".saying")) == ["saved"]
}

test "dragging along a lane of speech scrubs it, until the button is let go" {
  tab = open_tab("/")
  lane = css(".speed-fast .speech")
  second = tab.bounding_box(lane).width / 15.0
  tab.point_at(lane, second, 10.0)
  tab.pointer_down()
  tab.point_at(lane, 4.0 * second, 10.0)
  expect tab.texts(css(".saying")) == ["problem."]
  tab.pointer_up()
  tab.point_at(lane, 9.0 * second, 10.0)
  expect tab.texts(css(".clock")) == ["4.00 s"]
}

test "playing runs in real time, stops at the end, and then starts over" {
  tab = open_tab("/")
  tab.set_frame_rate(10)
  tab.click("Play")
  wait(10s)
  expect tab.texts(css(".clock")) == ["15.00 s"]
  tab.click("Play")
  wait(3.8s)
  tab.click("Pause")
  wait(2s)
  expect tab.texts(css(".saying")) == ["There"]
}
