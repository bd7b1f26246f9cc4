// Which box and scan are open, as she changes boxes and after a reload.
import test_tabs { css, open_tab }
import ./helpers { box_14, box_9, box_name, choose, open_at, pick, position, tags }

with test_tabs

test "the scans can be leafed through, and a reload keeps the place" {
  tab = open_tab("/")
  expect tab.has_text(css("#scan"), "FLOOD DAMAGE") and tab.is_disabled("Previous scan")
  tab.click("Next scan")
  tab.reload()
  expect position(tab) == "Scan 2 of 24"
  expect tab.has_text(css("#scan"), "Yours faithfully,")
}

test "each box keeps its own work, and Undo doesn't cross between them" {
  tab = open_at(23)
  pick(tab, "1 July 1987")
  choose(tab, box_9)
  expect position(tab) == "Scan 1 of 15" and tab.is_disabled("Undo")
  expect tags(tab).is_empty()

  choose(tab, box_14)
  tab.click("Open scan 23")
  expect tags(tab) == ["DATE"]
}

test "a tab that comes back to a box that's gone opens Box 14" {
  tab = open_tab("/")
  tab.store(:tab, "position", `{"box":"pipeline","brought":"gone","scan":3,"screen":"mark"}`)
  tab.reload()
  expect box_name(tab) == "Box 14" and position(tab) == "Scan 1 of 24"
  expect tab.has_text(css(".toast"), "It may have been removed.")
}
