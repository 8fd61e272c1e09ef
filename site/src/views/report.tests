import test_tabs { css, open_tab }
import ../cue { Stay }
import ../rules { Preset }
import ../sample_form {
  answers_saved, focus, leave_and_return, nine, required, scenario_of, street, street_advice,
  street_and_town, street_error, town, typed, with_id,
}
import ../scenario { Scenario }
import ../tabs { open_scenario }

with test_tabs

test "the report gives each message an ending at each speed" {
  tab = open_tab("/")
  expect tab.count(css(".ending")) == 21
  tab.click("Show typing")
  expect tab.count(css(".ending")) == 30
  expect tab.texts(css(".report .badge")) == ["Fails", "Passes"]
  tab.click("Only lost or stale")
  expect tab.texts(css(".sent")) == ["3.5 s", "4.5 s", "6.6 s"]
  expect tab.texts(css(".at-slow .outcome")) == ["Cut off at “postcode”", "Dropped", "Heard stale"]
  expect tab.texts(css(".at-usual .outcome")) == ["Heard", "Cut off at “saved”", "Heard late"]
  expect tab.texts(css(".at-fast small"))
    == ["in full, at once", "in full, after waiting 0.2 s", "in full, after waiting 0.6 s"]
}

test "pressing an ending goes to that moment of that run" {
  tab = open_tab("/")
  tab.click(css(".at-usual .is-cut"))
  expect tab.is_visible("In the ear, at 200 words a minute")
  expect tab.texts(css(".saying")) == ["saved"]
}

test "echoes are counted apart, and have no rows until typing is shown" {
  typing = typed(0, "Okafor", pace: :steady)
  tab = open_scenario(scenario_of([typing]))
  expect tab.texts(css(".speed small")) == ["0 lost, 0 stale", "5 echoes lost"]
  expect tab.count(css(".report .message")) == 0
  expect tab.is_visible("Typing is hidden, and there’s nothing else to read aloud yet.")
  tab.click("Only lost or stale")
  expect tab.is_visible("Typing is hidden, and nothing else is lost or stale.")
  tab.click("Show typing")
  expect tab.texts(css(".report .message")) == ["O", "k", "a", "f", "o"]
  tab.click("Only lost or stale")
  expect tab.texts(css(".report .outcome"))
    == ["O", "k", "a", "f", "o"].map(key => "Cut off at “{key}”") + ["Heard"]
}

test "a tied update's one row, and its settings, give its own cut and the focus move that mends it" {
  scenario = scenario_of(leave_and_return(:also_with_field), speeds: [:slow, :fast])
  tab = open_scenario(scenario)
  expect tab.texts(css(".report .message"))
    == ["Enter your full address", "Town, edit text", "Street, edit text Enter your full address"]
  tab.click("Only lost or stale")
  slow: List<Text> = [
    "Cut off at “full”", "word 3 of 4, by the focus move at 2 s",
    "With the focus move at 5 s:", "Heard", "in full, at once",
  ]
  fast: List<Text> = ["Heard", "in full, at once"]
  expect tab.texts(css(".at-slow > *")) == slow and tab.texts(css(".at-fast > *")) == fast
  expect tab.texts(css(".report .badge")) == ["Passes"]
  tab.click(css("#cue-1"))
  expect tab.texts(css(".endings dd > *")) == slow + fast

  tab.click(css(".speed-fast button"))
  tab.click(css(".at-slow .is-heard"))
  expect tab.is_visible("In the ear, at 150 words a minute")
  expect tab.texts(css(".clock")) == ["5.00 s"] and tab.texts(css(".saying")) == ["Street,"]
}

test "a lost update's row and settings say if no focus move reads it" {
  tab = open_scenario(scenario_of(leave_and_return(:on_appearing)))
  tab.click(css("#cue-1"))
  remark = "No focus move reads it, since it isn’t tied."
  expect tab.texts(css(".remark")) == [remark] and tab.has_text(css(".endings"), remark)
}

test "an update that sends no message still has a row, in its place" {
  cues = [
    required(focus(street, 5000)),
    typed(8200, "N"),
    street_advice(:only_with_field, at: 8200),
    street_error(:only_with_field),
  ]
  tab = open_scenario(scenario_of(cues))
  tab.click("Show typing")
  expect tab.texts(css(".report .message")) == [
    "Enter your full address",
    "Street, edit text Enter your full address",
    "N",
    "Use capital letters",
  ]
  expect tab.texts(css(".report .outcome")) == ["Heard", "Heard", "Heard", "Never read"]
  expect tab.texts(css(".report .badge")) == ["Passes", "Passes", "Fails"]
  tab.click("Only lost or stale")
  expect tab.texts(css(".sent")) == ["8.2 s"]
  tab.click(css(".report .is-unread"))
  expect tab.texts(css(".clock")) == ["8.20 s"]
}

// The focus moves at 1 s, and the label and the hint take nine words' time.
fn count_behind_a_hint(stay: Stay) -> Scenario {
  count = with_id(1, required(nine(at: 0, stay: stay, occasion: :only_with_field)))
  scenario_of(
    [count, focus(street, 1000)],
    fields: street_and_town(hint: "For example, 14 Mill Road"),
  )
}

const stale_warning = "But “Nine streets match” can be stale by then."

test "a tied update is stale if it has left the page when its own first word begins" {
  (stay, is_stale) = each((Stay(1100), true), (Stay(4600), true), (Stay(4700), false))
  tab = open_scenario(count_behind_a_hint(stay))
  told: List<Text> = if is_stale {
    ["With the focus move at 1 s:", "Heard stale", "in full, at once; it had already left the page"]
  } else {
    ["With the focus move at 1 s:", "Heard", "in full, at once"]
  }

  expect tab.texts(css(".at-slow > *")) == told + ["Heard", "in full, at once"]
  expect tab.texts(css(".speed small")) == ["0 lost, 0 stale"]
  expect tab.is_visible("Passing: 1 of 1 required message")
  expect tab.has_text(css(".verdict"), "“Nine streets match” relies on a focus move")
  expect tab.has_text(css(".verdict"), stale_warning) == is_stale
  tab.click(css("#cue-1"))
  expect tab.texts(css(".endings dd > *")) == told
  tab.click("Only lost or stale")
  expect tab.texts(css(".report .message")) == if is_stale { ["Nine streets match"] } else { [] }
}

test "a tied update can be stale at one speed only, and isn't skipped for that" {
  var scenario = count_behind_a_hint(3000)
  scenario.choose_speed(:fast, true)
  scenario.rules.skips_stale = true
  tab = open_scenario(scenario)
  expect tab.texts(css(".at-slow .outcome")) == ["Heard stale", "Heard"]
  expect tab.texts(css(".at-fast .outcome")) == ["Heard", "Heard"]
  expect tab.is_visible("Passing: 1 of 1 required message") and tab.is_visible(stale_warning)
}

test "a reading that's stale in both ways gives one reason" {
  count = with_id(1, required(nine(at: 0, stay: 1100, occasion: :only_with_field)))
  cues = [answers_saved, count, focus(street, 1000), focus(town, 1500)]
  tab = open_scenario(scenario_of(cues, rules: Preset.patient.rules()))
  expect tab.texts(css(".report .message"))[1] == "Nine streets match"
  expect tab.texts(css("tbody tr:nth-child(2) .at-slow > *")) == [
    "With the focus move at 1 s:",
    "Heard stale",
    "in full, after waiting 1 s; the focus had already moved on",
  ]
  expect tab.texts(css(".speed small")) == ["0 lost, 1 stale"]
}
