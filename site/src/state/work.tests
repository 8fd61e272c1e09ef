import test_tabs { BrowserTab, css, open_tab }

with test_tabs

fn hold(tab: BrowserTab, key: Str, repeats: Int) {
  tab.key_down(key)
  for _ in 0..repeats { tab.key_repeat(key) }
  tab.key_up(key)
}

test "holding an arrow key is one step to undo, and leaves the steps before it" {
  set_time_limit(120s)
  tab = open_tab("/")
  tab.click("Form")
  tab.type("Title", "Mine")
  tab.click(css("#cue-8"))
  hold(tab, "right", 209)
  expect tab.value("Happens at, in seconds") == "33"
  tab.click("Undo")
  expect tab.value("Happens at, in seconds") == "12" and tab.texts(css(".sheet h3")) == ["Mine"]
  tab.click("Undo")
  expect tab.texts(css(".sheet h3")) == ["Apply for housing support"]
}

test "two presses of an arrow key are two steps to undo" {
  tab = open_tab("/")
  tab.click(css("#cue-8"))
  tab.press("right")
  tab.press("right")
  tab.click("Undo")
  expect tab.value("Happens at, in seconds") == "12.1"
  tab.click("Undo")
  expect tab.value("Happens at, in seconds") == "12" and tab.is_disabled("Undo")
}

fn saved_in(tab: BrowserTab) -> Text? { tab.stored(:local, "scenario") }

// Holds the focused control's two keys by turns, and then undoes each press that changed anything.
fn expect_a_step_for_each_press(tab: BrowserTab, forward: Str, back: Str) {
  var earlier = List<Text?>()
  for (key, repeats) in [(back, 2), (forward, 0), (forward, 2), (back, 2)] {
    before = saved_in(tab)
    hold(tab, key, repeats)
    if saved_in(tab) != before { earlier.push(before) }
  }

  expect earlier.size >= 2
  for before in reverse earlier {
    tab.click("Undo")
    expect saved_in(tab) == before
  }
}

test "on each control that arrow keys change, a press is one step however long it's held" {
  set_time_limit(120s)
  tab = open_tab("/")

  // This saves the scenario, and is a step that no press may join.
  tab.click("400 Expert")
  tab.focus(css("#cue-5"))
  expect_a_step_for_each_press(tab, "right", "left")

  lists: List<(Str, List<Str>)> = [
    (
      "Screen reader",
      ["An urgent alert", "A focus move", "A key press", "Typing echoes", "The queue holds"],
    ),
    ("Postcode, at 0 s", ["Moves to"]),
    ("N19, at 1.5 s", ["Pace"]),
    ("Draft saved, at 4.5 s", ["Urgency", "Shown under"]),
    (
      "There is a problem. Enter your full postcode, at 3.5 s, required",
      ["Urgency", "Read", "Shown under"],
    ),
    ("Form", ["Kind of Postcode", "Kind of Continue"]),
  ]
  for (opener, labels) in lists {
    tab.click(opener)
    expect tab.count(css(".settings select")) == labels.size
    for label in labels {
      tab.focus(label)
      expect_a_step_for_each_press(tab, "down", "up")
    }
  }
}

test "Shift can come and go while an arrow key is held" {
  tab = open_tab("/")
  tab.click(css("#cue-8"))
  tab.key_down("right")
  tab.key_down("shift")
  tab.key_repeat("right")
  tab.key_up("shift")
  tab.key_repeat("right")
  tab.key_up("right")
  expect tab.value("Happens at, in seconds") == "13.2"
  tab.click("Undo")
  expect tab.value("Happens at, in seconds") == "12" and tab.is_disabled("Undo")
}

// The page doesn't hear a key being let go if that happens in another window.
test "clicks are steps of their own, even while an arrow key seems to be down" {
  tab = open_tab("/")
  tab.focus("The queue holds")
  tab.key_down("down")
  tab.click("600 Skimming")
  tab.click("120 New user")
  tab.click("Undo")
  expect tab.is_checked("600 Skimming") and not tab.is_checked("120 New user")
  tab.click("Undo")
  expect tab.value("The queue holds") == "1" and not tab.is_checked("600 Skimming")
}

test "Undo can't erase what another tab has done" {
  (first, second) = (open_tab("/"), open_tab("/"))
  first.click("Patient")
  second.click("600 Skimming")
  expect first.is_checked("600 Skimming") and first.is_disabled("Undo")
  expect second.attribute("Patient", "aria-pressed") == "true"
}

test "the page still works when nothing can be saved" {
  tab = open_tab("/")
  tab.set_storage_full(true)
  tab.click("Patient")
  expect tab.is_visible("Passing: 2 of 2 required messages")
}
