import json
import test_tabs { css, open_tab }
import ../examples { Example }

with test_tabs

test "work that can't be read isn't silently swapped for an example" {
  tab = open_tab("/")
  expect tab.count(css(".unreadable")) == 0
  tab.store(:local, "scenario", `{"title":"Mine","fie`)
  tab.reload()
  expect tab.count(css(".unreadable")) == 1
  expect tab.has_text(css(".unreadable"), "couldn’t be read")
}

test "whatever is wrong with saved work, it can be taken away whole" {
  set_time_limit(120s)
  (good, bad) =
    each((`]}`, `]`), (`"link"`, `"checkbox"`), (`"at":1500`, `"at":500000`), (`"id":3`, `"id":1`))
  damaged = json.encode(Example.search.scenario()).replace(good, bad)
  tab = open_tab("/")
  tab.store(:local, "scenario", damaged)
  tab.reload()
  tab.click("Save it as a file")
  expect tab.downloads().map(file => file.text()) == [damaged]
  tab.click("Patient")
  expect tab.count(css(".unreadable")) == 0
}
