import test_tabs { css, open_tab }
import ../rules { Rules }
import ../sample_form { answers_saved, four, nine, one, scenario_of }
import ../tabs { open_scenario }

with test_tabs

test "an alert that jumps the queue lets the error finish, and Undo takes that back" {
  tab = open_tab("/")
  tab.type("An urgent alert", "Jumps the queue")
  expect tab.is_visible("Passing: 2 of 2 required messages")
  tab.click("Undo")
  expect tab.is_visible("Failing: 1 of 2 required messages") and tab.is_disabled("Undo")
  tab.click("Redo")
  tab.reload()
  expect tab.is_visible("Passing: 2 of 2 required messages")
}

test "each setting changes its own rule" {
  tab = open_tab("/")
  tab.type("A focus move", "Interrupts, and clears the queue")
  tab.type("A key press", "Interrupts, and clears the queue")
  tab.type("The queue holds", "1 notice")
  tab.click("Skip messages that have gone stale")
  expect tab.attribute("Impatient", "aria-pressed") == "true"
  expect tab.is_visible("skipped, since it was stale when its turn came")

  tab.click("Typical")
  tab.type("An urgent alert", "Jumps the queue")
  tab.type("A focus move", "Jumps the queue")
  tab.type("A key press", "Waits its turn")
  tab.type("Typing echoes", "Each word")
  tab.click("Never cut off or clear an alert")
  expect tab.attribute("Patient", "aria-pressed") == "true"
}

test "the runs follow the chosen speeds, and the last can't be turned off" {
  tab = open_tab("/")
  tab.click("150 Careful")
  expect tab.is_visible("Passing: 2 of 2 required messages")
  expect tab.is_visible("In the ear, at 200 words a minute")
  tab.click("200 Everyday")
  expect tab.is_disabled("400 Expert")
  tab.click("120 New user")
  expect tab.texts(css(".speed strong")) == ["120 wpm", "400 wpm"]
  expect tab.texts(css(".at-slowest .is-cut"))[0] == "Cut off at “your”"
}

const switch_label = "Keep only a field's latest notice"

test "the search box loses a count and still fails, and one Undo turns the switch off" {
  tab = open_tab("/")
  tab.click("Start from")
  tab.click("A search box that won't stop talking")
  before = tab.texts(css(".report .ending"))
  expect not tab.is_checked(switch_label)
  tab.click(switch_label)

  // The report's third row is "31 streets match", and its fifth is the answer.
  for speed in ["slow", "usual"] {
    expect tab.texts(css(".at-{speed} .outcome"))[2] == "Dropped"
    expect tab.texts(css(".at-{speed} small"))[2] == "replaced by the routine notice at 4.4 s"
  }

  expect tab.count(css(".at-fast .is-dropped")) == 0
  expect tab.texts(css(".at-usual small"))[4] == "in full, after waiting 0.9 s"
  expect tab.texts(css(".verdict :is(strong, p)")) == [
    "Failing: 1 of 1 required message",
    "You vote at Mill Road Library at 150 wpm. Cut off at “Mill”: word 4 of 6, by the focus move at 9.5 s.",
  ]
  tab.click("Undo")
  expect not tab.is_checked(switch_label) and tab.texts(css(".report .ending")) == before
}

test "the switch is saved, and a preset turns it off" {
  tab = open_tab("/")
  tab.click(switch_label)
  tab.reload()
  expect tab.is_checked(switch_label) and tab.attribute("Typical", "aria-pressed") == "false"
  tab.click("Typical")
  expect not tab.is_checked(switch_label)
}

test "replaced notices are lost in the lane, the report and the queue, and stay on the form" {
  cues = [answers_saved, nine(), four(), one()]
  tab = open_scenario(scenario_of(cues, rules: Rules { keeps_latest_notice: true }))
  expect tab.texts(css(".speed small")) == ["2 lost, 0 stale"]
  expect tab.texts(css(".loss")) == ["1 dropped", "1 dropped"]
  expect tab.texts(css(".at-slow small"))[1..] == [
    "replaced by the routine notice at 1 s",
    "replaced by the routine notice at 1.5 s",
    "in full, after waiting 0.5 s",
  ]

  tab.type("Playhead", "1200")
  expect tab.texts(css(".clock")) == ["1.20 s"]
  expect tab.texts(css(".queue .text")) == ["Four streets match"]
  expect tab.texts(css(".queue .outcome")) == ["Will be dropped"]
  expect tab.texts(css(".past .text")) == ["Nine streets match"]
  expect tab.texts(css(".mock-field .update")) == ["Nine streets match", "Four streets match"]

  tab.click(switch_label)
  expect tab.texts(css(".speed small")) == ["0 lost, 0 stale"]
}
