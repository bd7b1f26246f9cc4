import ./boxing { mark_at, mark_in }
import ./scan { area_within_paper }

fn sheet(text: Str) -> Scan { typeset(text.split('\n').list().map(line => Text(line))) }

fn places(text: Str) -> List<(Int, Int, Text)> {
  sheet(text).phrases.map(phrase => (phrase.x, phrase.y, phrase.text))
}

test "a tab or two spaces begin a piece, in the column that it has in the file" {
  expect places(" a b  c\td\n\n港ř\u{30c}   e")
    == [(75, 78, "a b"), (120, 78, "c"), (138, 78, "d"), (66, 124, "港ř\u{30c}"), (120, 124, "e")]
  expect places("12345678\t\ta") == [(66, 78, "12345678"), (282, 78, "a")]
}

test "a sheet is shrunk only if it wouldn't fit" {
  scale_of = ["a".repeat(54), "a".repeat(55), "a\n".repeat(31) + "a", "a\n".repeat(32) + "a"].map(
    text => sheet(text).phrases[0].scale
  )
  expect scale_of == [15, 14, 15, 14]
}

table Token  | text: Str {
  letter     | "a"
  word       | "Dvořák"
  accented   | "r\u{30c}"
  wide       | "港"
  signs      | "<b>|~?"
  space      | " "
  tab        | "\t"
  line_break | "\n"
}

// Each piece is on the paper and clear of the others, a click on it takes it, and so does a box
// round it.
fn check_markable(scan: Scan, phrases: [Phrase]) {
  for phrase in phrases {
    area = phrase.area()
    expect area.right <= right_margin + 1 and area.bottom < 810
    expect scan.phrases.count(other => other.area().overlaps(area)) == 1
    expect mark_in(scan, area, none)?.text == phrase.text
    for (x, y) in [(area.left, area.top), (area.right - 1, area.bottom - 1)] {
      expect mark_at(scan, x, y, none)?.text == phrase.text
    }
  }
}

test "every word is set once and in order, and each piece can be marked alone" (
  tokens: List<Token>,
  width: u8,
) {
  text = tokens.map(token => Text(token.text)).join("") + "\n" + "x".repeat(width % 201)
  if text.lines().size > 100 or text.lines().any(line => line.char_count() > 200) { return }
  scan = sheet(text)
  expect scan.phrases.map(phrase => phrase.text).join(" ") == text.words().list().join(" ")
  check_markable(scan, scan.phrases)
}

test "the fullest sheets fit, and their last word can be marked alone" {
  start = each("ř ".repeat(99) + "ř", "港".repeat(199), "\t".repeat(199), "a\t".repeat(99))
  scan = sheet("{start}y\n".repeat(99) + start.first_chars(198) + " z")
  last = scan.phrases[scan.phrases.size - 1]
  check_markable(scan, [scan.phrases[0], last])

  area = last.area()
  expect mark_in(scan, area_within_paper(area.right - 2, area.top, 600, 848), none)?.text == "z"
}
