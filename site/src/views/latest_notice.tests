// What the page shows when a field's latest notice is kept.
import json
import test_tabs { becomes_true, css, open_tab }
import ../cue { Wording }
import ../rules { Rules }
import ../sample_form {
  answers_saved, focus, four, nine, one, required, scenario_of, street, street_and_town,
}
import ../tabs { open_scenario }

with test_tabs

const switch_on = Rules { keeps_latest_notice: true }
const switch_label = "Keep only a field's latest notice"

test "the search box loses a count and still fails, and one Undo turns the switch off" {
  tab = open_tab("/")
  tab.click("Start from")
  tab.click("A search box that won't stop talking")
  before = tab.texts(css(".report .ending"))
  expect not tab.is_checked(switch_label)
  tab.click(switch_label)

  // The report's third row is "31 streets match", and its fifth is the answer.
  for speed in ["slow", "usual"] {
    expect tab.texts(css(".at-{speed} .outcome"))[2] == "Dropped"
    expect tab.texts(css(".at-{speed} small"))[2] == "replaced by the routine notice at 4.4 s"
  }

  expect tab.count(css(".at-fast .is-dropped")) == 0
  expect tab.texts(css(".at-usual small"))[4] == "in full, after waiting 0.9 s"
  expect tab.texts(css(".verdict :is(strong, p)")) == [
    "Failing: 1 of 1 required message",
    "You vote at Mill Road Library at 150 wpm. Cut off at “Mill”: word 4 of 6, by the focus move at 9.5 s.",
  ]
  tab.click("Undo")
  expect not tab.is_checked(switch_label) and tab.texts(css(".report .ending")) == before
}

test "the switch is saved, and a preset turns it off" {
  tab = open_tab("/")
  tab.click(switch_label)
  tab.reload()
  expect tab.is_checked(switch_label) and tab.attribute("Typical", "aria-pressed") == "false"
  tab.click("Typical")
  expect not tab.is_checked(switch_label)
}

test "replaced notices are lost in the lane, the report and the queue, and stay on the form" {
  tab = open_scenario(scenario_of([answers_saved, nine(), four(), one()], rules: switch_on))
  expect tab.texts(css(".speed small")) == ["2 lost, 0 stale"]
  expect tab.texts(css(".loss")) == ["1 dropped", "1 dropped"]
  expect tab.texts(css(".at-slow small"))[1..] == [
    "replaced by the routine notice at 1 s",
    "replaced by the routine notice at 1.5 s",
    "in full, after waiting 0.5 s",
  ]

  tab.type("Playhead", "1200")
  expect tab.texts(css(".clock")) == ["1.20 s"]
  expect tab.texts(css(".queue .text")) == ["Four streets match"]
  expect tab.texts(css(".queue .outcome")) == ["Will be dropped"]
  expect tab.texts(css(".past .text")) == ["Nine streets match"]
  expect tab.texts(css(".mock-field .update")) == ["Nine streets match", "Four streets match"]

  tab.click(switch_label)
  expect tab.texts(css(".speed small")) == ["0 lost, 0 stale"]
}

test "a required notice that's replaced fails, unless it's tied and a focus move reads it" {
  tab = open_scenario(
    scenario_of([answers_saved, required(nine()), four(), focus(street, 5000)], rules: switch_on)
  )
  expect tab.texts(css(".verdict :is(strong, p)")) == [
    "Failing: 1 of 1 required message",
    "Nine streets match at 150 wpm. Dropped: replaced by the routine notice at 1 s.",
  ]
  tab.click("Show me")
  expect tab.texts(css(".clock")) == ["0.95 s"]

  tab.click(css("#cue-500"))
  tab.type("Read", "When it appears and with its field")
  expect tab.is_visible("Passing: 1 of 1 required message")
  expect tab.has_text(css(".verdict"), "“Nine streets match” relies on a focus move")
}

test "a delay can let a notice begin before it's replaced" {
  tab = open_scenario(
    scenario_of([answers_saved, required(nine()), four(at: 1900)], rules: switch_on)
  )
  tab.click("Try a delay")
  expect becomes_true(1s, () => tab.is_visible("Passing: 1 of 1 required message"))
  expect tab.has_text(css(".toast"), "“Four streets match” now comes 0.1 s later.")
}

test "a search gives up rather than put an old count last, and says so" {
  scenario = scenario_of(
    [focus(street, 0), required(nine(at: 1000)), four(at: 1200)],
    rules: switch_on,
    fields: street_and_town(hint: Wording("word ".repeat(30))),
  )
  tab = open_scenario(scenario)
  tab.click("Try a delay")
  expect becomes_true(1s, () => tab.count(css(".toast")) == 1)
  expect tab.has_text(
    css(".toast"),
    "doesn’t help. The updates under each field were kept in order.",
  )
  expect tab.stored(:local, "scenario") == json.encode(scenario) and tab.is_disabled("Undo")
}
