import test_tabs { becomes_true, css, open_tab }
import ../sample_form { focus, leave_and_return, scenario_of, session_alert, street, street_error }
import ../tabs { open_scenario }

with test_tabs

test "a shorter error passes, and retyping it is one step to undo" {
  tab = open_tab("/")
  tab.click(css("#cue-3"))
  tab.type("Words", "Enter your")
  tab.type("Words", "Enter your full postcode")
  expect tab.is_visible("Passing: 2 of 2 required messages")
  expect tab.texts(css(".endings .outcome")) == ["Heard", "Heard", "Heard"]
  tab.click("Undo")
  expect tab.value("Words") == "There is a problem. Enter your full postcode"
}

test "a scenario can be built from nothing" {
  tab = open_tab("/")
  tab.click("Start from")
  tab.click("An empty timeline")
  tab.click("Add routine notice")
  expect tab.is_focused("Words")
  tab.type("Words", "Your name is missing")
  tab.type("Urgency", "Urgent")
  tab.type("Shown under", "Full name")
  tab.click("Required: it must be heard in full")
  expect tab.is_visible("Passing: 1 of 1 required message")
  expect tab.texts(css(".mock-field .track-alert")) == ["Your name is missing"]

  tab.type("Playhead", "900")
  tab.click("Add focus move")
  tab.type("Moves to", "Continue")
  expect tab.texts(css(".loss")) == ["cut at “is”", "cut at “missing”"]
  expect tab.texts(css(".saying")) == ["Continue,"]
  tab.click("Delete")
  expect tab.count(css(".loss")) == 0

  tab.click("Add typing")
  tab.type("Keys", "Jo")
  tab.type("Pace", "Quick, 10 keys a second")
  tab.type("Happens at, in seconds", "2")
  tab.click("Show typing")
  expect tab.texts(css(".sent")) == ["0 s", "2 s", "2.1 s"]
}

test "a notice that stays longer on the page isn't stale" {
  tab = open_tab("/")
  tab.click(css("#cue-6"))
  tab.type("On the page for, in seconds", "2.1")
  expect tab.texts(css(".endings .outcome"))[0] == "Heard stale"
  tab.type("On the page for, in seconds", "2.15")
  expect tab.texts(css(".endings .outcome"))[0] == "Heard late"
  tab.click("It leaves the page, and is then stale")
  tab.type("Playhead", "15000")
  expect tab.texts(css(".foot .update")) == ["Finding your address"]
}

test "an update can be moved from its field to the foot of the form" {
  tab = open_tab("/")
  tab.click(css("#cue-3"))
  tab.type("Shown under", "The form")
  expect tab.texts(css(".foot .update"))
    == ["There is a problem. Enter your full postcode", "Draft saved"]
}

test "a tie is marked on the timeline, saved, and one step to undo" {
  set_time_limit(120s)
  tab = open_scenario(scenario_of(leave_and_return(:on_appearing)))
  tab.click(css("#cue-1"))
  expect tab.is_visible("Failing: 1 of 1 required message") and tab.count(css(".tie")) == 0
  tab.type("Read", each("When it appears and with its field", "Only with its field"))
  tab.click("Undo")
  expect tab.value("Read") == "on_appearing" and tab.is_disabled("Undo")
  tab.click("Redo")
  tab.reload()
  expect tab.is_visible("Passing: 1 of 1 required message") and tab.count(css("#cue-1 .tie")) == 1
  expect tab.attribute(css("#cue-1"), "aria-label")
    == "Enter your full address, at 1 s, required, tied to its field"
}

test "a tie follows an update to another field, and ends at the foot of the form" {
  tab = open_scenario(scenario_of(leave_and_return(:only_with_field)))
  tab.click(css("#cue-1"))
  tab.type("Shown under", "Town")
  expect tab.texts(css(".report .message"))[1] == "Town, edit text Enter your full address"
  tab.type("Shown under", "The form")
  expect not tab.has_text(css(".settings"), "When it appears") and tab.count(css(".tie")) == 0
  tab.type("Shown under", "Street")
  expect tab.value("Read") == "on_appearing"
}

test "removing a field unties its update, and one Undo brings back the field, tie and focus move" {
  cues = [street_error(:only_with_field), focus(street, 5000), session_alert(7000)]
  tab = open_scenario(scenario_of(cues))
  expect tab.is_visible("Failing: 1 of 1 required message")
  tab.click("Try a delay")
  expect becomes_true(1s, () => tab.is_visible("Your session ends in five minutes, at 7.8 s"))
  expect tab.is_visible("Passing: 1 of 1 required message")
  delayed = tab.stored(:local, "scenario")

  tab.click("Form")
  tab.click("Remove Street")
  tab.type("Playhead", "1000")
  expect tab.texts(css(".foot .update")) == ["Enter your full address"]
  expect tab.texts(css(".saying")) == ["Enter"] and tab.count(css(".tie, .track-focus .clip")) == 0
  tab.click("Undo")
  expect tab.stored(:local, "scenario") == delayed
    and tab.count(css(".tie, .track-focus .clip")) == 2
}
