import test_tabs { css }
import ../rules { Rules }
import ../sample_form { focus, scenario_of, street, town, typed }
import ../tabs { open_scenario }

with test_tabs

// The label takes until 1.2 s, so both keys are still waiting when the focus moves on.
test "stale echoes are counted apart too" {
  cues = [focus(street, 0), typed(100, "ab", pace: :steady), focus(town, 1000)]
  tab = open_scenario(scenario_of(cues, rules: Rules { typing: :waits }))

  expect tab.texts(css(".speed small")) == ["1 lost, 0 stale", "0 echoes lost, 2 stale"]
}
