import test_tabs { css, open_tab }

with test_tabs

test "work that can't be read isn't silently swapped for an example" {
  tab = open_tab("/")
  expect tab.count(css(".unreadable")) == 0
  tab.store(:local, "scenario", `{"title":"Mine","fie`)
  tab.reload()
  expect tab.count(css(".unreadable")) == 1
  expect tab.has_text(css(".unreadable"), "couldn’t be read")
}
