// Removing a box that was brought in.
import test_tabs { css, open_tab }
import ./helpers {
  box_9, box_commands, box_name, box_names, bring_in, choose, find_all, open_at, open_file, pick,
  remove_open_box, rows, tags,
}
import ./samples { harbour, harbour_rows }

with test_tabs

test "removing a box asks first, and takes every tab that had it open to Box 14" {
  set_time_limit(120s)
  one = open_at(23)
  pick(one, "1 July 1987")
  bring_in(one, "harbour.txt", harbour)
  other = open_tab("/")
  choose(other, "harbour")
  pick(other, "4 May 1991")
  choose(one, "Remove this box…")
  expect one.has_text(css("dialog"), "Undo can't bring it back.")
  one.click("Cancel")
  expect tags(one) == ["DATE"] and one.is_disabled("Undo") and other.is_enabled("Undo")

  remove_open_box(one)
  for tab in [one, other] {
    expect box_name(tab) == "Box 14" and box_names(tab) == ["Box 14", "Box 9"]
    tab.click("Open scan 23")
    expect tags(tab) == ["DATE"] and tab.is_disabled("Undo")
    expect box_commands(tab) == ["Bring in a box…", "Save to a file", "Start this box over…"]
  }

  bring_in(one, "harbour.txt", harbour)
  expect box_name(one) == "harbour" and tags(one).is_empty()
}

test "removing a box leaves the others, and an answer about it doesn't fall on Box 14" {
  set_time_limit(120s)
  one = open_at(23)
  pick(one, "1 July 1987")
  bring_in(one, "harbour.txt", harbour)
  find_all(one)
  bring_in(one, "harbour.txt", harbour)
  (question, answer) = each(("Start this box over…", "Start over"), ("Remove this box…", "Remove"))
  choose(one, question)

  other = open_tab("/")
  choose(other, "harbour (2)")
  remove_open_box(other)
  one.click(answer)
  one.click("Open scan 23")
  expect box_names(one) == ["Box 14", "Box 9", "harbour"] and tags(one) == ["DATE"]
  choose(one, "harbour")
  expect rows(one) == harbour_rows
}

test "a box can be opened and removed when the browser is full, and a hidden tab hears of it" {
  set_time_limit(60s)
  (one, other) = (open_file("harbour.txt", harbour), open_tab("/"))
  choose(other, "harbour")
  other.hide()
  choose(one, box_9)
  one.set_storage_full(true)
  choose(one, "harbour")
  expect box_name(one) == "harbour"
  remove_open_box(one)
  other.show()
  for tab in [one, other] {
    expect box_name(tab) == "Box 14" and box_names(tab) == ["Box 14", "Box 9"]
  }
}
