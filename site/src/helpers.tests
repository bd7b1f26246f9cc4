// Steps that the page tests share. Points on a scan are in the paper's units.
import test_tabs { BrowserTab, css, open_tab, role }

pub const paper = "#scan"

// Opens the page at a scan, numbered from 1 as it is on the page.
pub fn open_at(scan: Int) -> BrowserTab {
  tab = open_tab("/")
  for _ in 1..scan { tab.click("Next scan") }
  tab
}

pub fn start_box(tab: BrowserTab, left: F64, top: F64, right: F64, bottom: F64) {
  tab.point_at(css(paper), left, top)
  tab.pointer_down()
  tab.point_at(css(paper), right, bottom)
}

pub fn draw_box(tab: BrowserTab, left: F64, top: F64, right: F64, bottom: F64) {
  start_box(tab, left, top, right, bottom)
  tab.pointer_up()
}

pub fn click_paper(tab: BrowserTab, x: F64, y: F64) { draw_box(tab, x, y, x, y) }

// The tags of the marks that are drawn on the open scan.
pub fn tags(tab: BrowserTab) -> List<Text> { tab.texts(css("#scan .outline:not(.preview)")) }

// Marks a line of the open scan from the menu, which needs no layout.
pub fn pick(tab: BrowserTab, line: Str) {
  tab.click("Pick a line")
  tab.click(role(:menuitem, line))
}
