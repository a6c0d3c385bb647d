import test_tabs { css, open_tab }

with test_tabs

test "the page fits a phone, where the board scrolls by itself" {
  tab = open_tab("/")
  expect not tab.overflows_horizontally(css(".board"))
  tab.resize(390, 800)
  expect tab.overflows_horizontally(css(".board"))
  expect not tab.overflows_horizontally(css("html"))
}
