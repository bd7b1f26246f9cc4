// Undo, and changes to the work from several tabs.
import test_tabs { BrowserTab, TabStorageArea, open_tab }
import ./helpers { bring_in, choose, open_at, pick, position, tags }
import ./samples { harbour }

with test_tabs

test "Undo turns back to the scan that it changes" {
  tab = open_at(5)
  pick(tab, "24 March 1987")
  tab.click("Next scan")
  tab.click("Undo")
  expect position(tab) == "Scan 5 of 24"
}

test "Undo brings back a note that's typed over on a later visit" {
  tab = open_at(5)
  tab.type("Note", "Torn at the foot")
  tab.click("Next scan")
  tab.click("Previous scan")
  tab.type("Note", "x")
  tab.click("Undo")
  expect tab.value("Note") == "Torn at the foot"
}

table Field | label: Str {
  note      | "Note"
  mark      | "Text of mark 1"
}

// The ways to leave a field and come back without changing the work.
type Errand = other_control | other_scan | other_screen | help

fn run_errand(tab: BrowserTab, errand: Errand) {
  match errand {
    :other_control => tab.click("Heading")
    :other_scan => for button in ["Next scan", "Previous scan"] { tab.click(button) }
    :other_screen => for screen in ["Contents", "Mark"] { tab.click(screen) }
    :help => for button in ["Help", "Close"] { tab.click(button) }
  }
}

fn field_texts(tab: BrowserTab) -> List<Text> { Field.all.map(field => tab.value(field.label)) }

test "each visit to a field is one step of Undo, so no text that she left there is lost" {
  set_time_limit(120s)
  (field, errand) = (each(Field.all), each(Errand.all))
  tab = open_tab("/")
  var versions = List<List<Text>>()
  for text in ["One", "Two"] {
    versions.push(field_texts(tab))
    tab.type(field.label, "half typed")
    tab.type(field.label, text)
    run_errand(tab, errand)
  }

  for version in versions.reversed() {
    tab.click("Undo")
    expect field_texts(tab) == version
  }
}

test "two tabs share the work, and neither can undo the other's" {
  (first, second) = (open_at(5), open_at(5))
  pick(first, "24 March 1987")
  pick(second, "Page 1 of 5")
  expect tags(first) == ["DATE", "COUNTER"] and tags(second) == tags(first)
  expect first.is_disabled("Undo")
}

test "tabs share a box and its work, and only work on the open box clears Undo" {
  set_time_limit(60s)
  (one, other) = (open_at(23), open_tab("/"))
  pick(one, "1 July 1987")
  bring_in(other, "harbour.txt", harbour)
  pick(other, "4 May 1991")
  expect tags(one) == ["DATE"] and one.is_enabled("Undo")

  choose(one, "harbour")
  pick(one, "Page 1 of 1")
  expect tags(other) == ["DATE", "COUNTER"] and other.is_disabled("Undo") and one.is_enabled("Undo")
}

test "a tab that slept through another's save doesn't overwrite it" {
  other = open_tab("/", browser: "other")
  other.click("Open scan 5")
  pick(other, "24 March 1987")

  tab = open_at(5)
  area = each(TabStorageArea.unsent, :local)
  tab.store(area, "work", other.stored(:unsent, "work"), is_heard: false)
  pick(tab, "Page 1 of 5")
  expect tags(tab) == ["DATE", "COUNTER"]
}
