import test_tabs { css, open_tab }
import ../examples { Example }

// The first example's search goes on for as long as the test likes, and any other ends at once.
type SlowSearcher { is_done: Bool = false }

SlowSearcher is Searcher {
  fn find_delay(self, scenario: Scenario) -> Searcher.find_delay {
    if scenario != Example.timeout.scenario() { return :no_help }

    // From a fake, this means that there's no answer yet.
    if not @is_done { return :timed_out }
    :found(Cue { ..scenario.cues[4], at: 6700 })
  }
}

with test_tabs, Searcher = SlowSearcher {}

test "a long search doesn't hold up the next scenario's" {
  tab = open_tab("/")
  tab.click("Try a delay")
  tab.click("Start from")
  tab.click("Typing straight past an error")
  tab.click("Try a delay")
  expect tab.has_text(css(".toasts"), "doesn’t help")
}
