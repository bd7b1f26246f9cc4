import test_tabs { css }
import ../helpers { bring_in, click_paper, draw_box, open_at, paper, pick, start_box, tags }

with test_tabs

test "a dragged box closes in on its words, whichever way it's drawn, and is kept" {
  tab = open_at(5)
  draw_box(tab, 250.0, 165.0, 50.0, 130.0)
  tab.reload()
  expect tags(tab) == ["REFERENCE"]
  frame = css("#scan .kind-reference .frame")
  expect ["x", "y", "width", "height"].map(name => tab.attribute(frame, name) else "")
    == ["63", "135", "141", "21"]
}

test "a click or a stroke marks a line, and doing it twice marks it once" {
  tab = open_at(5)
  click_paper(tab, 500.0, 146.0)
  click_paper(tab, 500.0, 146.0)
  draw_box(tab, 440.0, 796.0, 560.0, 796.0)
  click_paper(tab, 170.0, 690.0)
  expect tags(tab) == ["DATE", "COUNTER", "SEAL"]
}

test "a tool gives a mark its own kind" {
  tab = open_at(5)
  tab.click("Date")
  click_paper(tab, 170.0, 690.0)
  expect tags(tab) == ["DATE"]
  tab.click("Seal")
  click_paper(tab, 170.0, 690.0)
  expect tags(tab) == ["SEAL"]
}

test "a box round nothing says so" {
  tab = open_at(5)
  draw_box(tab, 300.0, 600.0, 400.0, 700.0)
  expect tags(tab).is_empty() and tab.is_visible("There's no writing or seal inside that box.")
}

test "a drag that's interrupted marks nothing" {
  tab = open_at(5)
  start_box(tab, 50.0, 130.0, 250.0, 165.0)
  expect tab.count(css(".band")) == 1
  tab.press("escape")
  tab.pointer_up()

  tab.finger_down(css(paper), 50.0, 130.0)
  tab.finger_move(css(paper), 250.0, 165.0)
  tab.cancel_touch()
  expect tags(tab).is_empty() and tab.count(css(".band")) == 0
}

test "the hand moves the scan and marks nothing" {
  tab = open_at(5)
  tab.click("Move the scan")
  draw_box(tab, 50.0, 130.0, 250.0, 165.0)
  expect tags(tab).is_empty()
}

test "marks land on the right words when the scan is zoomed" {
  tab = open_at(5)
  tab.click("Zoom in")
  click_paper(tab, 300.0, 436.0)
  expect tab.attribute(css("#scan .selected .frame"), "y") == "425"
}

test "a double click marks once, and doesn't zoom" {
  tab = open_at(5)
  tab.point_at(css(paper), 500.0, 146.0)
  tab.double_click(css(paper))
  expect tags(tab) == ["DATE"] and tab.is_disabled("Zoom out")
}

test "a line that runs through a marked seal can be clicked, whatever kind the seal was given" {
  tab = open_at(2)
  tab.click("Remove mark 2")
  tab.type("Kind of mark 4", each("Seal", "Heading"))
  click_paper(tab, 250.0, 436.0)
  expect tab.value("Text of mark 5") == "Enc. Annex A: Schedule of repairs"
}

test "a box round the end of a blotted counter doesn't take the total for the sheet's number" {
  tab = open_at(8)
  draw_box(tab, 512.0, 785.0, 570.0, 810.0)
  expect tab.value("Text of mark 1") == "of 5" and tags(tab) == ["COUNTER"]
  expect tab.texts(css(".marks small, #meaning")) == ["Type a counter such as 2, or 2 of 4."]
}

test "however a line is marked again, her text stays, and only a tool changes her kind" {
  set_time_limit(120s)
  (way, (tool, tag)) = (each("click", "box", "menu"), each(("Auto", "HEADING"), ("Seal", "SEAL")))
  tab = open_at(5)
  pick(tab, "24 March 1987")
  tab.type("Kind of mark 1", "Heading")
  tab.type("Text of mark 1", "Hers")
  tab.click(tool)
  match way {
    "click" => click_paper(tab, 500.0, 146.0)
    "box" => draw_box(tab, 420.0, 130.0, 570.0, 165.0)
    else => pick(tab, "24 March 1987")
  }

  expect tags(tab) == [tag] and tab.value("Text of mark 1") == "Hers"
}

test "the last of 300 scans has all of its 100 long lines on the paper, and can be marked" {
  set_time_limit(120s)
  tab = open_at(1)
  line = "řeka ".repeat(39)
  bring_in(tab, "full.txt", "a\u{c}".repeat(299) + "{line}voda.\n".repeat(99) + "{line}ona ř")
  tab.click("Open scan 300")
  (sheet, lines) = (tab.bounding_box(css("#scan .paper")), tab.bounding_boxes(css("#scan text")))
  expect lines.size == 100 and lines.all(it => {
    sheet.x < it.x
      and it.x + it.width < sheet.x + sheet.width
      and sheet.y < it.y
      and it.y + it.height < sheet.y + sheet.height
  })

  // The last word is from 544 to 546 across, and its baseline is at 672.
  draw_box(tab, 543.5, 668.5, 547.5, 673.5)
  expect tab.value("Text of mark 1") == "ř"
  draw_box(tab, 533.5, 665.5, 548.0, 665.5)
  expect tab.value("Text of mark 2") == "voda."
  click_paper(tab, 300.0, 659.5)
  expect tab.value("Text of mark 3") == "{line}voda." and tags(tab).size == 3
}

test "in any alphabet, a box round a word as it's drawn takes that word" {
  set_time_limit(120s)
  text = each(
    "Приказ по гавани",
    "港の 報告書 です",
    "דוח על הנמל,",
    "تقرير عن الميناء",
    "r\u{30c}a\u{301}d 👩‍🔧 ok",
  )
  tab = open_at(1)
  bring_in(tab, "a.txt", text)
  sheet = tab.bounding_box(css(paper))
  for at, drawn in tab.bounding_boxes(css("#scan text")) {
    left = (drawn.x - sheet.x) * 600.0 / sheet.width
    draw_box(tab, left, 60.0, left + drawn.width * 600.0 / sheet.width, 90.0)
    expect tab.value("Text of mark {at + 1}") == text.words().list()[at]
  }

  expect tags(tab).size == 3
}

test "a tag on recognized text goes beside its mark, unless there's writing there" {
  tab = open_at(1)
  bring_in(tab, "a.txt", "Ref: A/1  4 May 1991")
  tab.click("Find typed marks")
  expect ["reference", "date"].map(
    kind => tab.attribute(css(".kind-{kind} .tag"), "transform") else ""
  ) == ["translate(63 63) scale(1)", "translate(252 79) scale(1)"]
}
