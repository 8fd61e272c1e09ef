import test_tabs { css, open_tab }

with test_tabs

test "a double click on a track adds a cue there" {
  tab = open_tab("/")
  tab.double_click(css(".track-typing .cues"))
  expect tab.value("Happens at, in seconds") == "7.5"
}

test "the arrow keys move a cue, but not before the start" {
  tab = open_tab("/")
  tab.press_in(css("#cue-2"), "right")
  tab.press("shift+left")
  expect tab.value("Happens at, in seconds") == "0.6"
  tab.press("shift+left")
  expect tab.value("Happens at, in seconds") == "0"
  tab.press("ctrl+z")
  expect tab.value("Happens at, in seconds") == "0.6"
}
