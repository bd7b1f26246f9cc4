import test_tabs { css, open_tab }
import ./helpers { click_paper, folders, open_at, pile, position, start_box, tags }

with test_tabs

test "a box can be worked on from the keyboard" {
  tab = open_tab("/")
  for key in ["n", "f", "right", "b", "right", "u", "left", "k"] { tab.press(key) }
  expect folders(tab)[3] == "2: 5"
    and folders(tab)[4].starts_with("3: 6 8 9")
    and pile(tab) == ["7"]
  expect tab.texts(css("#progress")) == ["1 of 5 confirmed"]
  for _ in 0..4 { tab.press("ctrl+z") }
  expect tab.is_disabled("Undo")
}

test "the keys still work after a click on the scan" {
  tab = open_at(5)
  click_paper(tab, 500.0, 146.0)
  tab.press("delete")
  expect tags(tab).is_empty()
  tab.press("right")
  tab.press("right")
  expect position(tab) == "Scan 7 of 24"
}

test "turning the page in the middle of a drag marks neither scan" {
  tab = open_at(5)
  start_box(tab, 50.0, 60.0, 250.0, 165.0)
  tab.press("right")
  tab.pointer_up()
  expect position(tab) == "Scan 6 of 24" and tab.is_disabled("Undo")
}

test "keys that are meant for a control, or for another screen, change nothing" {
  tab = open_at(2)
  tab.press_in("Note", "right")
  tab.press_in("Kind of mark 1", "u")
  tab.click("File in")
  tab.press("u")
  tab.press("escape")
  tab.press_in("Mark", "right")
  tab.press("u")
  tab.press_in("Divide", "left")
  expect position(tab) == "Scan 2 of 24" and pile(tab).is_empty()
}

test "help opens and closes" {
  tab = open_tab("/")
  tab.press("?")
  expect tab.is_visible("How to divide a box")
  tab.press("escape")
  expect not tab.is_visible("How to divide a box")
}

test "a newcomer is led to the first unmarked scan, and then to the next" {
  tab = open_tab("/")
  tab.click("Start at scan 5")
  expect tab.count(css(".welcome")) == 1
  tab.click("Find typed marks")
  expect tab.count(css(".welcome")) == 0 and tab.is_visible("Not marked yet: 6–24")
  tab.click("Open scan 24")
  tab.click("Next unmarked")
  expect position(tab) == "Scan 6 of 24"
}
