import test_tabs { css, open_tab }

with test_tabs

test "a long message in Chinese doesn't pass without a warning" {
  tab = open_tab("/")
  tab.click(css("#cue-3"))
  tab.type("Words", "")
  tab.paste("Words", "您填写的内容有问题。请输入完整的邮政编码，然后再按继续按钮。")
  expect tab.has_text(css(".verdict"), "Don’t rely on this verdict")
}
