import test_tabs { BrowserTab, css, open_tab }

with test_tabs

// Presses on an element and moves by a number of seconds, without letting go.
fn pull(tab: BrowserTab, selector: Str, seconds: F64) {
  tab.resize(1440, 1000)
  (ruler, box) = (tab.bounding_box(css("#ruler")), tab.bounding_box(css(selector)))
  tab.point_at(css(selector), 4.0, 8.0)
  tab.pointer_down()
  tab.point_at(css("#ruler"), box.x + 4.0 - ruler.x + seconds * ruler.width / 15.0, 8.0)
}

test "the verdict follows a drag, which is one step to undo" {
  tab = open_tab("/")
  pull(tab, "#cue-5", 0.4)
  expect tab.is_visible("Passing: 2 of 2 required messages")
  tab.pointer_up()
  expect tab.value("Happens at, in seconds") == "6.7"
  tab.click("Undo")
  expect tab.value("Happens at, in seconds") == "6.3" and tab.is_disabled("Undo")
}

test "Escape abandons a drag" {
  tab = open_tab("/")
  pull(tab, "#cue-5", 2.0)
  tab.press("escape")
  tab.point_at(css("#ruler"), 20.0, 8.0)
  tab.pointer_up()
  expect tab.value("Happens at, in seconds") == "6.3" and tab.is_disabled("Undo")
}

test "a cue that's deleted during a drag comes back where it was" {
  tab = open_tab("/")
  pull(tab, "#cue-5", 2.0)
  tab.press("delete")
  tab.pointer_up()
  expect tab.count(css("#cue-5")) == 0
  tab.click("Undo")
  tab.point_at(css("#cue-5"), 60.0, 8.0)
  expect tab.value("Happens at, in seconds") == "6.3"
}

test "dragging an update's end changes how long it stays" {
  tab = open_tab("/")
  pull(tab, "#cue-6 .grip", 1.0)
  tab.pointer_up()
  expect tab.value("On the page for, in seconds") == "3"
  expect tab.value("Happens at, in seconds") == "6.6"
}

test "an update's end can't be dragged past its shortest stay, and the keys undo and redo that" {
  tab = open_tab("/")
  pull(tab, "#cue-4 .grip", -3.0)
  tab.pointer_up()
  expect tab.value("Happens at, in seconds") == "4.5"
  expect tab.value("On the page for, in seconds") == "0.1"
  tab.press("ctrl+z")
  expect tab.value("On the page for, in seconds") == "2"
  tab.press("ctrl+shift+z")
  expect tab.value("On the page for, in seconds") == "0.1"
}

test "a hand that shakes during a click picks a cue, and doesn't move it" {
  tab = open_tab("/")
  tab.resize(1440, 1000)
  tab.point_at(css("#cue-4"), 20.0, 8.0)
  tab.pointer_down()
  tab.point_at(css("#cue-4"), 23.0, 8.0)
  tab.pointer_up()
  expect tab.attribute(css("#cue-4"), "aria-pressed") == "true"
  expect tab.value("Happens at, in seconds") == "4.5" and tab.is_disabled("Undo")
}

test "Undo during a drag can take away the held cue's field" {
  tab = open_tab("/")
  tab.click("Start from")
  tab.click("Typing straight past an error")
  pull(tab, "#cue-6", 1.0)
  tab.press("ctrl+z")
  tab.pointer_up()
  expect tab.is_visible("Failing: 1 of 2 required messages")
  expect tab.value("Happens at, in seconds") == "6.6"
}
