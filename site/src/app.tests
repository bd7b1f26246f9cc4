import test_tabs { BrowserTab, css, open_tab }
import ./helpers { bring_in, find_all, position }

with test_tabs

test "the scans can be leafed through, and a reload keeps the place" {
  tab = open_tab("/")
  expect tab.has_text(css("#scan"), "FLOOD DAMAGE") and tab.is_disabled("Previous scan")
  tab.click("Next scan")
  tab.reload()
  expect position(tab) == "Scan 2 of 24"
  expect tab.has_text(css("#scan"), "Yours faithfully,")
}

test "every screen fits a phone" {
  tab = open_tab("/")
  tab.resize(360, 740)
  find_all(tab)
  for screen in ["Mark", "Divide", "Contents"] {
    tab.click(screen)
    expect not tab.overflows_horizontally(css("html, .screen, .top-bar"))
  }
}

test "a box with a long name and long lines fits a phone too" {
  set_time_limit(60s)
  tab = open_tab("/")
  tab.resize(360, 740)
  long = "W".repeat(120)
  bring_in(tab, "{long}.txt", "{long}\nEnc. {long}\u{c}a")
  tab.click("Find typed marks")
  for screen in ["Divide", "Contents", "Mark"] {
    tab.click(screen)
    expect not tab.overflows_horizontally(css("html, .screen, .top-bar"))
  }

  tab.click(css("#box"))
  expect not tab.overflows_horizontally(css(".long-menu"))
  tab.click("Remove this box…")
  expect not tab.overflows_horizontally(css("dialog"))
}

test "a finger can mark a scan on a phone" {
  tab = open_tab("/")
  tab.resize(390, 800)
  tab.click("Start at scan 5")
  tab.finger_down(css("#scan"), 50.0, 130.0)
  tab.finger_move(css("#scan"), 250.0, 165.0)
  tab.finger_up()
  expect tab.value("Text of mark 1") == "Ref: INS/87/031"
}

test "a careless visitor breaks nothing" {
  set_time_limit(120s)
  open_tab("/").run_random_steps(80)
}

table Field | label: Str {
  note      | "Note"
  mark      | "Text of mark 1"
}

// The ways to leave a field and come back without changing the work.
type Errand = other_control | other_scan | other_screen | help

fn run_errand(tab: BrowserTab, errand: Errand) {
  match errand {
    :other_control => tab.click("Heading")
    :other_scan => for button in ["Next scan", "Previous scan"] { tab.click(button) }
    :other_screen => for screen in ["Contents", "Mark"] { tab.click(screen) }
    :help => for button in ["Help", "Close"] { tab.click(button) }
  }
}

fn field_texts(tab: BrowserTab) -> List<Text> { Field.all.map(field => tab.value(field.label)) }

test "each visit to a field is one step of Undo, so no text that she left there is lost" {
  set_time_limit(120s)
  (field, errand) = (each(Field.all), each(Errand.all))
  tab = open_tab("/")
  var versions = List<List<Text>>()
  for text in ["One", "Two"] {
    versions.push(field_texts(tab))
    tab.type(field.label, "half typed")
    tab.type(field.label, text)
    run_errand(tab, errand)
  }

  for version in versions.reversed() {
    tab.click("Undo")
    expect field_texts(tab) == version
  }
}
