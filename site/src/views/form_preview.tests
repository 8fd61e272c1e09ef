import test_tabs { css, open_tab }

with test_tabs

test "notices at the foot of the form don't cover the field that has the focus" {
  tab = open_tab("/")
  tab.resize(1440, 1000)
  for _ in 0..8 { tab.click("Add routine notice") }
  expect not tab.bounding_box(css(".banners")).overlaps(tab.bounding_box(css(".has-focus")))
}
