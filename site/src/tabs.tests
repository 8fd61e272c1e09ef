// The way that page tests open a scenario.
import json
import test_tabs { BrowserTab, open_tab }
import ./scenario { Scenario }

// The playhead stays where the first example put it, until the tab is reloaded.
pub fn open_scenario(scenario: Scenario) -> BrowserTab {
  tab = open_tab("/")
  store_scenario(tab, scenario)
  tab
}

// Replaces the work of a tab that's already open, as an edit in another tab does.
pub fn store_scenario(tab: BrowserTab, scenario: Scenario) {
  tab.store(:local, "scenario", json.encode(scenario))
}
