import test_tabs { css, open_tab }

with test_tabs

test "a field's label and kind are what the reader says" {
  tab = open_tab("/")
  tab.click("Form")
  tab.type("Title", "Pay a fine")
  tab.type("Label 2", "Pay now")
  tab.type("Kind of Pay now", "Link")
  tab.click("Add a field")
  expect tab.texts(css(".sheet h3, .sheet strong, .mock-link"))
    == ["Pay a fine", "Postcode", "Pay now", "Field 3"]
  expect tab.texts(css(".report .message")).last() == "Pay now, link"
}

test "removing a field takes its focus move, even if that's selected" {
  tab = open_tab("/")
  tab.click(css("#cue-1"))
  tab.click("Form")
  tab.click("Remove Postcode")
  expect tab.is_disabled("Remove Continue")
  expect tab.texts(css(".track-focus .clip")) == ["Continue"]
  tab.click("Event")
  expect tab.has_text(css(".sidebar"), "Pick an event on the timeline")
}

test "a double click removes just one field, which one Undo brings back with its focus move" {
  tab = open_tab("/")
  tab.click("Form")
  tab.click("Add a field")
  tab.double_click("Remove Postcode")
  labels = css(".sheet :is(strong, .mock-button)")
  expect tab.texts(labels) == ["Continue", "Field 3"]
  expect tab.texts(css(".track-focus .clip")) == ["Continue"]
  tab.click("Undo")
  expect tab.texts(labels) == ["Postcode", "Continue", "Field 3"]
  expect tab.texts(css(".track-focus .clip")) == ["Postcode", "Continue"]
}

test "a hint is shown under its label, read, saved and undone, and a blank one is none" {
  set_time_limit(120s)
  tab = open_tab("/")
  tab.click("Form")
  tab.type("Hint 1", "Like N19 4AB")
  tab.type("Hint 2", "Saves your answers")
  tab.reload()
  expect tab.texts(css(".mock-field :is(strong, .hint, .mock-text, .mock-button)"))
    == ["Postcode", "Like N19 4AB", "N19", "Continue", "Saves your answers"]
  expect tab.texts(css(".report .message"))[0] == "Postcode, edit text Like N19 4AB"

  tab.click("Form")
  tab.type("Hint 1", each("", "  "))
  expect tab.attribute("Hint 1", "aria-invalid") == "false"
  expect tab.texts(css(".mock-field .hint")) == ["Saves your answers"]
  expect tab.texts(css(".report .message"))[0] == "Postcode, edit text"
  tab.click("Undo")
  expect tab.value("Hint 1") == "Like N19 4AB" and tab.is_disabled("Undo")
}
