import test_tabs { css, open_tab, wait }
import ../examples { Example }
import ../tabs { store_scenario }

// The first example's search goes on for as long as the test likes, and any other ends at once.
type SlowSearcher { is_done: Bool = false }

SlowSearcher is Searcher {
  fn find_delay(self, scenario: Scenario) -> Searcher.find_delay {
    if scenario != Example.timeout.scenario() { return :no_help }

    // From a fake, this means that there's no answer yet.
    if not @is_done { return :timed_out }
    :found(Cue { ..scenario.cues[4], at: 6700 })
  }
}

with test_tabs, Searcher = SlowSearcher {}

test "a long search doesn't hold up the next scenario's" {
  tab = open_tab("/")
  tab.click("Try a delay")
  tab.click("Start from")
  tab.click("Typing straight past an error")
  tab.click("Try a delay")
  expect tab.has_text(css(".toasts"), "doesn’t help")
}

test "a search's answer is used if it's waited for" {
  tab = open_tab("/")
  tab.double_click("Try a delay")
  wait(5m)
  Searcher.is_done = true
  wait(1s)
  expect tab.is_visible("Passing: 2 of 2 required messages")
  expect tab.count(css(".toast")) == 1
}

type Interruption = stop | edit_here | undo | edit_elsewhere

test "a search that's stopped or outdated ends at once, and changes nothing" {
  tab = open_tab("/")
  tab.click("600 Skimming")
  tab.click("600 Skimming")
  tab.click("Try a delay")
  match each(Interruption.all) {
    :stop => tab.click("Stop searching")
    :edit_here => tab.press_in(css("#cue-8"), "right")
    :undo => tab.click("Undo")
    :edit_elsewhere => store_scenario(tab, Example.search.scenario())
  }

  expect tab.attribute("Try a delay", "aria-busy") == "false"
  saved = tab.stored(:local, "scenario")
  Searcher.is_done = true
  wait(1s)
  expect tab.stored(:local, "scenario") == saved
}
