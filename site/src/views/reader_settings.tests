import test_tabs { css, open_tab }

with test_tabs

test "an alert that jumps the queue lets the error finish, and Undo takes that back" {
  tab = open_tab("/")
  tab.type("An urgent alert", "Jumps the queue")
  expect tab.is_visible("Passing: 2 of 2 required messages")
  tab.click("Undo")
  expect tab.is_visible("Failing: 1 of 2 required messages") and tab.is_disabled("Undo")
  tab.click("Redo")
  tab.reload()
  expect tab.is_visible("Passing: 2 of 2 required messages")
}

test "each setting changes its own rule" {
  tab = open_tab("/")
  tab.type("A focus move", "Interrupts, and clears the queue")
  tab.type("A key press", "Interrupts, and clears the queue")
  tab.type("The queue holds", "1 notice")
  tab.click("Skip messages that have gone stale")
  expect tab.attribute("Impatient", "aria-pressed") == "true"
  expect tab.is_visible("skipped, since it was stale when its turn came")

  tab.click("Typical")
  tab.type("An urgent alert", "Jumps the queue")
  tab.type("A focus move", "Jumps the queue")
  tab.type("A key press", "Waits its turn")
  tab.type("Typing echoes", "Each word")
  tab.click("Never cut off or clear an alert")
  expect tab.attribute("Patient", "aria-pressed") == "true"
}

test "the runs follow the chosen speeds, and the last can't be turned off" {
  tab = open_tab("/")
  tab.click("150 Careful")
  expect tab.is_visible("Passing: 2 of 2 required messages")
  expect tab.is_visible("In the ear, at 200 words a minute")
  tab.click("200 Everyday")
  expect tab.is_disabled("400 Expert")
  tab.click("120 New user")
  expect tab.texts(css(".speed strong")) == ["120 wpm", "400 wpm"]
  expect tab.texts(css(".at-slowest .is-cut"))[0] == "Cut off at “your”"
}

test "each example opens at its problem" {
  tab = open_tab("/")
  tab.click("Start from")
  tab.click("Typing straight past an error")
  expect tab.is_visible("Will be cut off at “have”")
  tab.click("Start from")
  tab.click("A search box that won't stop talking")
  expect tab.texts(css(".queue .text")) == ["You vote at Mill Road Library"]
  tab.click("Start from")
  tab.click("An empty timeline")
  expect tab.is_visible("No message is required yet")
  expect tab.is_visible("There’s nothing to read aloud yet.")
}

test "Undo can't erase what another tab has done" {
  (first, second) = (open_tab("/"), open_tab("/"))
  first.click("Patient")
  second.click("600 Skimming")
  expect first.is_checked("600 Skimming") and first.is_disabled("Undo")
  expect second.attribute("Patient", "aria-pressed") == "true"
}

test "the page still works when nothing can be saved" {
  tab = open_tab("/")
  tab.set_storage_full(true)
  tab.click("Patient")
  expect tab.is_visible("Passing: 2 of 2 required messages")
}
