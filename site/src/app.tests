import test_tabs { css, open_tab }

with test_tabs

test "the scans can be leafed through, and a reload keeps the place" {
  tab = open_tab("/")
  expect tab.has_text(css("#scan"), "FLOOD DAMAGE") and tab.is_disabled("Previous scan")
  tab.click("Next scan")
  tab.reload()
  expect tab.texts(css("#position")) == ["Scan 2 of 24"]
  expect tab.has_text(css("#scan"), "Yours faithfully,")
}
