import json
import test_tabs { BrowserTab, css, open_tab }
import ../examples { Example }

with test_tabs

test "a saved file opens in another browser" {
  tab = open_tab("/")
  tab.click("Patient")
  tab.click("Save file")
  other = open_tab("/", browser: "colleague")
  other.add_file("form.json", "application/json", tab.downloads()[0].body)
  other.type(css("input[type=file]"), "form.json")
  expect other.is_visible("Passing: 2 of 2 required messages")
  other.click("Undo")
  expect other.is_visible("Failing: 1 of 2 required messages")
}

test "a file that isn't a scenario changes nothing" {
  tab = open_tab("/")
  tab.add_file("notes.json", "application/json", `{"title":"Notes"}`.bytes)
  tab.type(css("input[type=file]"), "notes.json")
  expect tab.has_text(css(".toast"), "That file isn’t a scenario") and tab.is_disabled("Undo")
}

test "a speed that a file lists twice is still one speed" {
  var scenario = Example.timeout.scenario()
  scenario.speeds = [:slow, :slow]
  tab = open_tab("/")
  tab.add_file("form.json", "application/json", json.encode(scenario).bytes)
  tab.type(css("input[type=file]"), "form.json")
  expect tab.texts(css(".speed strong")) == ["150 wpm"]
  expect tab.texts(css("th")) == ["Message", "Sent at", "150 wpm", "Required"]
  expect tab.is_disabled("150 Careful")
}

test "each example opens at its problem" {
  tab = open_tab("/")
  tab.click("Start from")
  tab.click("Typing straight past an error")
  expect tab.is_visible("Will be cut off at “have”")
  tab.click("Start from")
  tab.click("A search box that won't stop talking")
  expect tab.texts(css(".queue .text")) == ["You vote at Mill Road Library"]
  tab.click("Start from")
  tab.click("An empty timeline")
  expect tab.is_visible("No message is required yet")
  expect tab.is_visible("There’s nothing to read aloud yet.")
}

test "picking an example in a second tab doesn't erase the work in the first" {
  first = open_tab("/")
  first.click("Form")
  first.type("Title", "Mine")
  second = open_tab("/")
  second.click("Start from")
  second.click("An empty timeline")
  second.close()
  expect first.texts(css(".sheet h3")) == ["Mine"]
}

// Opens the passport form, by one of the two ways that there are to replace a scenario.
fn open_passport(tab: BrowserTab, is_from_file: Bool) {
  if is_from_file {
    tab.add_file("form.json", "application/json", json.encode(Example.typing.scenario()).bytes)
    tab.type(css("input[type=file]"), "form.json")
  } else {
    tab.click("Start from")
    tab.click("Typing straight past an error")
  }
}

test "work is replaced exactly if the designer agrees, even after a reload" {
  set_time_limit(120s)
  tab = open_tab("/")
  tab.click(each("Patient", "Add typing"))
  mine = tab.stored(:local, "scenario")
  tab.reload()
  open_passport(tab, each(false, true))
  expect tab.stored(:local, "scenario") == mine
  agrees = each(false, true)
  tab.click(if agrees { "Replace it" } else { "Keep it" })
  expect tab.stored(:local, "scenario")
    == if agrees { some(json.encode(Example.typing.scenario())) } else { mine }
  if agrees { tab.click("Undo") }
  expect tab.stored(:local, "scenario") == mine
}

test "an example that hasn't been changed is replaced without a question" {
  tab = open_tab("/")
  open_passport(tab, each(false, true))
  expect tab.texts(css(".sheet h3")) == ["Renew your passport"]
}
