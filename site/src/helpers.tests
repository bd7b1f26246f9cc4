// Steps that the page tests share. Scans are numbered from 1, as they are on the page.
import test_tabs { BrowserTab, css, open_tab, role, wait }
import ./samples { scanned }

pub const box_14 = "Box 14: The flood at Pump House 3, 1987"
pub const box_9 = "Box 9: The Orlec pipeline, 1979"
pub const under_letter = "Under 1 FLOOD DAMAGE AT PUMP HOUSE 3"

// Opening a tab

// Opens Box 14 at a scan.
pub fn open_at(scan: Int) -> BrowserTab {
  tab = open_tab("/")
  tab.click("Open scan {scan}")
  tab
}

// Finds the typed marks on every scan of Box 14, and opens one.
pub fn open_marked(scan: Int) -> BrowserTab {
  tab = open_tab("/")
  find_all(tab)
  tab.click("Open scan {scan}")
  tab
}

// Brings in a file, and marks nothing.
pub fn open_file(name: Str, contents: [u8]) -> BrowserTab {
  tab = open_tab("/")
  bring_in(tab, name, contents)
  tab
}

// Brings in a text, which may have ⏎ and ␌, and finds the typed marks on every scan.
pub fn open_text(text: Str, name: Str = "box.txt") -> BrowserTab {
  tab = open_file(name, scanned(text))
  find_all(tab)
  tab
}

// Marking. Points on a scan are in the paper's units.

pub const paper = "#scan"

pub fn start_box(tab: BrowserTab, left: F64, top: F64, right: F64, bottom: F64) {
  tab.point_at(css(paper), left, top)
  tab.pointer_down()
  tab.point_at(css(paper), right, bottom)
}

pub fn draw_box(tab: BrowserTab, left: F64, top: F64, right: F64, bottom: F64) {
  start_box(tab, left, top, right, bottom)
  tab.pointer_up()
}

pub fn click_paper(tab: BrowserTab, x: F64, y: F64) { draw_box(tab, x, y, x, y) }

// Marks a line of the open scan from the menu, which needs no layout.
pub fn pick(tab: BrowserTab, line: Str) {
  tab.click("Pick a line")
  tab.click(role(:menuitem, line))
}

// Finds the typed marks on each of these scans.
pub fn find_marks(tab: BrowserTab, scans: [Int]) {
  for scan in scans {
    tab.click("Open scan {scan}")
    tab.click("Find typed marks")
  }
}

pub fn find_all(tab: BrowserTab) {
  for button in ["Divide", "Find typed marks on every scan"] { tab.click(button) }
}

// Deciding about the open scan and its document

pub fn file_in(tab: BrowserTab, document: Str) {
  tab.click("File in")
  tab.click(role(:menuitem, document))
}

pub fn attach(tab: BrowserTab, choice: Str) {
  tab.click(css("#parent"))
  tab.click(choice)
}

// The box menu

// Picks an item from the box menu.
pub fn choose(tab: BrowserTab, item: Str) {
  tab.click(css("#box"))
  tab.click(css("[role^=menuitem]", text: item))
}

// Picks an item that asks for a file, and gives it one.
pub fn choose_file(tab: BrowserTab, item: Str, name: Str, contents: [u8]) {
  tab.add_file(name, "text/plain", contents)
  choose(tab, item)
  tab.type(css("input[type=file]"), name)
}

pub fn bring_in(tab: BrowserTab, name: Str, contents: [u8]) {
  choose_file(tab, "Bring in a box…", name, contents)
}

// Tries a file, and checks that it changes nothing, and that its message stays until it's
// dismissed.
pub fn refusal(tab: BrowserTab, name: Str, contents: [u8], item: Str = "Bring in a box…") -> Text {
  before = tab.screen()
  choose_file(tab, item, name, contents)
  wait(60s)
  message = tab.texts(css(".toast[data-kind=error]")).join("")
  tab.click("Dismiss")
  expect tab.screen() == before
  Text(message.trim_suffix(" ×"))
}

pub fn start_over(tab: BrowserTab) {
  choose(tab, "Start this box over…")
  tab.click("Start over")
}

pub fn remove_open_box(tab: BrowserTab) {
  choose(tab, "Remove this box…")
  tab.click("Remove")
}

pub fn saved_file(tab: BrowserTab) -> List<u8> {
  choose(tab, "Save to a file")
  last_download(tab)
}

// Reading the page back

pub fn box_name(tab: BrowserTab) -> Text { tab.texts(css("#box")).join("") }

// As in "Scan 2 of 24".
pub fn position(tab: BrowserTab) -> Text { tab.texts(css("#position")).join("") }

// The tags of the marks that are drawn on the open scan.
pub fn tags(tab: BrowserTab) -> List<Text> { tab.texts(css("#scan .outline:not(.preview)")) }

// Each folder's number and the scans in it, as in "1.1: 3 4".
pub fn folders(tab: BrowserTab) -> List<Text> {
  tab.texts(css(".folder h3 b")).map(number => {
    scans = tab.texts(css("[aria-label='Document {number}'] .caption"))
    "{number}: {scans.join(" ")}"
  })
}

pub fn pile(tab: BrowserTab) -> List<Text> { tab.texts(css(".pile .caption")) }

// Turns to the contents list, and reads it.
pub fn rows(tab: BrowserTab) -> List<Text> {
  tab.click("Contents")
  tab.texts(css("tbody tr"))
}

pub fn last_download(tab: BrowserTab) -> List<u8> {
  tab.downloads().last()?.body else panic("nothing was downloaded")
}

pub fn box_names(tab: BrowserTab) -> List<Text> {
  read_menu(tab, "#box", "[role=menuitemradio]").map(title => Text(title.cut(':').0))
}

pub fn box_commands(tab: BrowserTab) -> List<Text> { read_menu(tab, "#box", "[role=menuitem]") }

pub fn ticked_choices(tab: BrowserTab) -> List<Text> {
  read_menu(tab, "#parent", "[role=menuitemradio][aria-checked=true]")
}

fn read_menu(tab: BrowserTab, menu: Str, items: Str) -> List<Text> {
  tab.click(css(menu))
  found = tab.texts(css(items))
  tab.press("escape")
  found
}
