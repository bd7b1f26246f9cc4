import test_tabs
import ../helpers { choose, open_at, pick, start_over, tags }

with test_tabs

test "starting over asks first, and can be undone" {
  tab = open_at(23)
  pick(tab, "1 July 1987")
  choose(tab, "Start this box over…")
  tab.click("Cancel")
  expect tags(tab) == ["DATE"]

  start_over(tab)
  expect tags(tab).is_empty()
  tab.click("Undo")
  expect tags(tab) == ["DATE"]
}
