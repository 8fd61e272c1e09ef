import test_tabs { css, open_tab }

with test_tabs

test "every text field keeps what fits, in any alphabet, through a reload" {
  set_time_limit(120s)
  (opener, field, room) = each(
    (css("#cue-4"), "Words", 400),
    (css("#cue-2"), "Keys", 60),
    ("Form", "Title", 400),
    ("Form", "Label 1", 400),
    ("Form", "Hint 1", 400),
  )
  letter = each("a", "क")
  fits = letter.repeat(room / letter.size)
  tab = open_tab("/")
  tab.click(opener)
  tab.type(field, "")
  tab.paste(field, fits)
  tab.paste(field, letter)
  expect tab.attribute(field, "aria-invalid") == "true"
  tab.reload()
  tab.click(opener)
  expect tab.value(field) == fits
}
