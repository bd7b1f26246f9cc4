import test_tabs { open_tab }
import ./helpers { bring_in, find_all, rows, tags }

with test_tabs

// An earlier version found these two counters, and wrote this file.
const dues = `{"scanned_box":{"name":"dues","source":{"recognized":[["No. 12/91","Dues  18.75"]]},`
  + `"work":{"marks":[[`
  + `{"kind":"counter","area":{"left":63,"top":63,"right":150,"bottom":84},"text":"No. 12/91"},`
  + `{"kind":"counter","area":{"left":117,"top":86,"right":168,"bottom":107},"text":"18.75"}]],`
  + `"decisions":[{"ruling":"open","place":"in_run","filing":"as_proposed","is_handed_back":false}],`
  + `"notes":[""]}},"scanned_box_check":"585d5458"}`

test "marks that are already made stay, and are read as they were" {
  tab = open_tab("/")
  bring_in(tab, "dues.box", dues)
  find_all(tab)
  tab.click("Mark")
  tab.reload()
  expect tags(tab) == ["COUNTER", "COUNTER"]
  expect rows(tab) == ["1 Untitled 1 Confirmed Sheets 1–17 are absent. Sheets 19–75 are absent."]
}
