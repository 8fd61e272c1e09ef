import test_tabs { BrowserTab, css, open_tab }

with test_tabs

fn hold(tab: BrowserTab, key: Str, repeats: Int) {
  tab.key_down(key)
  for _ in 0..repeats { tab.key_repeat(key) }
  tab.key_up(key)
}

test "holding an arrow key is one step to undo, and leaves the steps before it" {
  set_time_limit(120s)
  tab = open_tab("/")
  tab.click("Form")
  tab.type("Title", "Mine")
  tab.click(css("#cue-8"))
  hold(tab, "right", 209)
  expect tab.value("Happens at, in seconds") == "33"
  tab.click("Undo")
  expect tab.value("Happens at, in seconds") == "12" and tab.texts(css(".sheet h3")) == ["Mine"]
  tab.click("Undo")
  expect tab.texts(css(".sheet h3")) == ["Apply for housing support"]
}

test "two presses of an arrow key are two steps to undo" {
  tab = open_tab("/")
  tab.click(css("#cue-8"))
  tab.press("right")
  tab.press("right")
  tab.click("Undo")
  expect tab.value("Happens at, in seconds") == "12.1"
  tab.click("Undo")
  expect tab.value("Happens at, in seconds") == "12" and tab.is_disabled("Undo")
}
