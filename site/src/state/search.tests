import json
import test_tabs { becomes_true, css, open_tab, wait }
import ../cue { Wording }
import ../examples { Example }
import ../rules { Rules }
import ../sample_form {
  answers_saved, focus, four, nine, required, scenario_of, street, street_and_town, town,
}
import ../tabs { open_scenario, store_scenario }

with test_tabs

test "a delay that's found is applied and explained, and can be undone" {
  tab = open_tab("/")
  tab.click("Try a delay")
  expect becomes_true(1s, () => tab.is_visible("Passing: 2 of 2 required messages"))
  expect tab.has_text(css(".toast"), "“Your session ends in five minutes” now comes 0.4 s later.")
  tab.click("Undo")
  expect tab.is_visible("Failing: 1 of 2 required messages")
}

test "a search that finds no delay says what it tried, and changes nothing" {
  tab = open_scenario(scenario_of([required(focus(street, 60_000)), focus(town, 61_000)]))
  expect tab.is_visible("Failing: 1 of 1 required message")
  expect tab.has_text(css(".verdict"), "at 150 wpm. Cut off at “text”: word 3 of 3")
  tab.click("Try a delay")
  expect becomes_true(
    1s,
    () => tab.has_text(css(".toast"), "in steps of 0.1 s up to 10 s, doesn’t help"),
  )
  expect tab.is_disabled("Undo")
}

test "a delay can let a notice begin before it's replaced" {
  cues = [answers_saved, required(nine()), four(at: 1900)]
  tab = open_scenario(scenario_of(cues, rules: Rules { keeps_latest_notice: true }))
  tab.click("Try a delay")
  expect becomes_true(1s, () => tab.is_visible("Passing: 1 of 1 required message"))
  expect tab.has_text(css(".toast"), "“Four streets match” now comes 0.1 s later.")
}

test "a search gives up rather than put an old count last, and says so" {
  scenario = scenario_of(
    [focus(street, 0), required(nine(at: 1000)), four(at: 1200)],
    rules: Rules { keeps_latest_notice: true },
    fields: street_and_town(hint: Wording("word ".repeat(30))),
  )
  tab = open_scenario(scenario)
  tab.click("Try a delay")
  expect becomes_true(1s, () => tab.count(css(".toast")) == 1)
  expect tab.has_text(
    css(".toast"),
    "doesn’t help. The updates under each field were kept in order.",
  )
  expect tab.stored(:local, "scenario") == json.encode(scenario) and tab.is_disabled("Undo")
}

// The first example's search goes on for as long as the test likes, and any other ends at once.
type SlowSearcher { is_done: Bool = false }

SlowSearcher is Searcher {
  fn find_delay(self, scenario: Scenario) -> Searcher.find_delay {
    if scenario != Example.timeout.scenario() { return :no_help }

    // From a fake, this means that there's no answer yet.
    if not @is_done { return :timed_out }
    :found(Cue { ..scenario.cues[4], at: 6700 })
  }
}

test "a long search doesn't hold up the next scenario's" with Searcher = SlowSearcher {} {
  tab = open_tab("/")
  tab.click("Try a delay")
  tab.click("Start from")
  tab.click("Typing straight past an error")
  tab.click("Try a delay")
  expect tab.has_text(css(".toasts"), "doesn’t help")
}

test "a search's answer is used if it's waited for" with Searcher = SlowSearcher {} {
  tab = open_tab("/")
  tab.double_click("Try a delay")
  wait(5m)
  Searcher.is_done = true
  wait(1s)
  expect tab.is_visible("Passing: 2 of 2 required messages")
  expect tab.count(css(".toast")) == 1
}

type Interruption = stop | edit_here | undo | edit_elsewhere

test "a search that's stopped or outdated ends at once, and changes nothing"
    with Searcher = SlowSearcher {} {
  tab = open_tab("/")
  tab.click("600 Skimming")
  tab.click("600 Skimming")
  tab.click("Try a delay")
  match each(Interruption.all) {
    :stop => tab.click("Stop searching")
    :edit_here => tab.press_in(css("#cue-8"), "right")
    :undo => tab.click("Undo")
    :edit_elsewhere => store_scenario(tab, Example.search.scenario())
  }

  expect tab.attribute("Try a delay", "aria-busy") == "false"
  saved = tab.stored(:local, "scenario")
  Searcher.is_done = true
  wait(1s)
  expect tab.stored(:local, "scenario") == saved
}
