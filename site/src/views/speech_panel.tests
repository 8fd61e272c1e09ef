import test_tabs { css }
import ../sample_form { scenario_of, typed }
import ../tabs { open_scenario }

with test_tabs

test "Just before lists the last 20 messages, with the latest first" {
  tab = open_scenario(scenario_of([typed(0, "abcdefghijklmnopqrstuvwxy", pace: :slow)]))
  tab.type("Playhead", "14000")
  expect tab.texts(css(".past .text")) == "yxwvutsrqponmlkjihgf".chars.list().map(key => "{key}")
}
