import test_tabs { css }
import ../helpers { click_paper, draw_box, open_at, paper, pick, start_box, tags }

with test_tabs

test "a dragged box closes in on its words, whichever way it's drawn, and is kept" {
  tab = open_at(5)
  draw_box(tab, 250.0, 165.0, 50.0, 130.0)
  tab.reload()
  expect tags(tab) == ["REFERENCE"]
  frame = css("#scan .kind-reference .frame")
  expect ["x", "y", "width", "height"].map(name => tab.attribute(frame, name) else "")
    == ["63", "135", "141", "21"]
}

test "a click or a stroke marks a line, and doing it twice marks it once" {
  tab = open_at(5)
  click_paper(tab, 500.0, 146.0)
  click_paper(tab, 500.0, 146.0)
  draw_box(tab, 440.0, 796.0, 560.0, 796.0)
  click_paper(tab, 170.0, 690.0)
  expect tags(tab) == ["DATE", "COUNTER", "SEAL"]
}

test "a tool gives a mark its own kind" {
  tab = open_at(5)
  tab.click("Date")
  click_paper(tab, 170.0, 690.0)
  expect tags(tab) == ["DATE"]
  tab.click("Seal")
  click_paper(tab, 170.0, 690.0)
  expect tags(tab) == ["SEAL"]
}

test "a box round nothing says so" {
  tab = open_at(5)
  draw_box(tab, 300.0, 600.0, 400.0, 700.0)
  expect tags(tab).is_empty() and tab.is_visible("There's no writing or seal inside that box.")
}

test "a drag that's interrupted marks nothing" {
  tab = open_at(5)
  start_box(tab, 50.0, 130.0, 250.0, 165.0)
  expect tab.count(css(".band")) == 1
  tab.press("escape")
  tab.pointer_up()

  tab.finger_down(css(paper), 50.0, 130.0)
  tab.finger_move(css(paper), 250.0, 165.0)
  tab.cancel_touch()
  expect tags(tab).is_empty() and tab.count(css(".band")) == 0
}

test "the hand moves the scan and marks nothing" {
  tab = open_at(5)
  tab.click("Move the scan")
  draw_box(tab, 50.0, 130.0, 250.0, 165.0)
  expect tags(tab).is_empty()
}

test "marks land on the right words when the scan is zoomed" {
  tab = open_at(5)
  tab.click("Zoom in")
  click_paper(tab, 300.0, 436.0)
  expect tab.attribute(css("#scan .selected .frame"), "y") == "425"
}

test "a double click marks once, and doesn't zoom" {
  tab = open_at(5)
  tab.point_at(css(paper), 500.0, 146.0)
  tab.double_click(css(paper))
  expect tags(tab) == ["DATE"] and tab.is_disabled("Zoom out")
}

test "a line that runs through a marked seal can be clicked, whatever kind the seal was given" {
  tab = open_at(2)
  tab.click("Remove mark 2")
  tab.type("Kind of mark 4", each("Seal", "Heading"))
  click_paper(tab, 250.0, 436.0)
  expect tab.value("Text of mark 5") == "Enc. Annex A: Schedule of repairs"
}

test "a box round the end of a blotted counter doesn't take the total for the sheet's number" {
  tab = open_at(8)
  draw_box(tab, 512.0, 785.0, 570.0, 810.0)
  expect tab.value("Text of mark 1") == "of 5" and tags(tab) == ["COUNTER"]
  expect tab.texts(css(".marks small, #meaning")) == ["Type a counter such as 2, or 2 of 4."]
}

test "however a line is marked again, her text stays, and only a tool changes her kind" {
  set_time_limit(120s)
  (way, (tool, tag)) = (each("click", "box", "menu"), each(("Auto", "HEADING"), ("Seal", "SEAL")))
  tab = open_at(5)
  pick(tab, "24 March 1987")
  tab.type("Kind of mark 1", "Heading")
  tab.type("Text of mark 1", "Hers")
  tab.click(tool)
  match way {
    "click" => click_paper(tab, 500.0, 146.0)
    "box" => draw_box(tab, 420.0, 130.0, 570.0, 165.0)
    else => pick(tab, "24 March 1987")
  }

  expect tags(tab) == [tag] and tab.value("Text of mark 1") == "Hers"
}
