// Steps that the page tests share. Points on a scan are in the paper's units.
import test_tabs { BrowserTab, css, open_tab, role }
import ./samples { scanned }

pub const paper = "#scan"

// Opens the page at a scan, numbered from 1 as it is on the page.
pub fn open_at(scan: Int) -> BrowserTab {
  tab = open_tab("/")
  tab.click("Open scan {scan}")
  tab
}

pub fn start_box(tab: BrowserTab, left: F64, top: F64, right: F64, bottom: F64) {
  tab.point_at(css(paper), left, top)
  tab.pointer_down()
  tab.point_at(css(paper), right, bottom)
}

pub fn draw_box(tab: BrowserTab, left: F64, top: F64, right: F64, bottom: F64) {
  start_box(tab, left, top, right, bottom)
  tab.pointer_up()
}

pub fn click_paper(tab: BrowserTab, x: F64, y: F64) { draw_box(tab, x, y, x, y) }

// The tags of the marks that are drawn on the open scan.
pub fn tags(tab: BrowserTab) -> List<Text> { tab.texts(css("#scan .outline:not(.preview)")) }

// Marks a line of the open scan from the menu, which needs no layout.
pub fn pick(tab: BrowserTab, line: Str) {
  tab.click("Pick a line")
  tab.click(role(:menuitem, line))
}

// Each folder's number and the scans in it, as in "1.1: 3 4".
pub fn folders(tab: BrowserTab) -> List<Text> {
  tab.texts(css(".folder h3 b")).map(number => {
    scans = tab.texts(css("[aria-label='Document {number}'] .caption"))
    "{number}: {scans.join(" ")}"
  })
}

pub fn pile(tab: BrowserTab) -> List<Text> { tab.texts(css(".pile .caption")) }

// Finds the typed marks on each of these scans.
pub fn find_marks(tab: BrowserTab, scans: [Int]) {
  for scan in scans {
    tab.click("Open scan {scan}")
    tab.click("Find typed marks")
  }
}

pub fn file_in(tab: BrowserTab, document: Str) {
  tab.click("File in")
  tab.click(role(:menuitem, document))
}

pub fn attach(tab: BrowserTab, choice: Str) {
  tab.click(css("#parent"))
  tab.click(choice)
}

// Finds the typed marks on every scan, and opens one.
pub fn open_marked(scan: Int) -> BrowserTab {
  tab = open_tab("/")
  tab.click("Divide")
  tab.click("Find typed marks on every scan")
  tab.click("Open scan {scan}")
  tab
}

pub const under_letter = "Under 1 FLOOD DAMAGE AT PUMP HOUSE 3"

// Picks an item from the box menu.
pub fn choose(tab: BrowserTab, item: Str) {
  tab.click(css("#box"))
  tab.click(css("[role^=menuitem]", text: item))
}

// Picks an item that asks for a file, and gives it one.
pub fn choose_file(tab: BrowserTab, item: Str, name: Str, contents: [u8]) {
  tab.add_file(name, "text/plain", contents)
  choose(tab, item)
  tab.type(css("input[type=file]"), name)
}

pub fn bring_in(tab: BrowserTab, name: Str, contents: [u8]) {
  choose_file(tab, "Bring in a box…", name, contents)
}

pub fn box_name(tab: BrowserTab) -> Text { tab.texts(css("#box")).join("") }

pub fn find_all(tab: BrowserTab) {
  for button in ["Divide", "Find typed marks on every scan"] { tab.click(button) }
}

// Brings in a text that has ⏎ for a new line and ␌ for a form feed, and finds its typed marks.
pub fn open_text(text: Str) -> BrowserTab {
  tab = open_tab("/")
  bring_in(tab, "box.txt", scanned(text))
  find_all(tab)
  tab
}

pub fn rows(tab: BrowserTab) -> List<Text> {
  tab.click("Contents")
  tab.texts(css("tbody tr"))
}

pub fn saved_file(tab: BrowserTab) -> List<u8> {
  choose(tab, "Save to a file")
  tab.downloads().last()?.body else panic("nothing was downloaded")
}
