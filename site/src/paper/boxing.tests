import ./typist { type_up }

const letter = type_up("""
  scan white
  ends Our ref: ENG/87/114 | 12 March 1987
  title FLOOD DAMAGE
  line Enc. Annex A
  line Page ~4 of 5
  seal 220 200 | WATERWORKS | BOARD
  """)[0]

fn boxed(left: Int, top: Int, right: Int, bottom: Int, kind: Kind? = none) -> (Kind, Text)? {
  mark_in(letter, area_within_paper(left, top, right, bottom), kind).map(it => (it.kind, it.text))
}

fn clicked(x: Int, y: Int, kind: Kind? = none) -> (Kind, Text)? {
  mark_at(letter, x, y, kind).map(mark => (mark.kind, mark.text))
}

test "a click reads a whole line, and guesses its kind" {
  expect clicked(100, 74) == (Kind.reference, "Our ref: ENG/87/114")
  expect clicked(500, 74) == (Kind.date, "12 March 1987")
  expect clicked(300, 120) == (Kind.heading, "FLOOD DAMAGE")
  expect clicked(100, 166) == (Kind.mention, "Enc. Annex A")
  expect clicked(100, 190) == (Kind.counter, "Page ? of 5")
  expect clicked(240, 230) == (Kind.seal, "WATERWORKS BOARD")
  expect clicked(500, 500) is none
}

test "a box closes in on the words that are mostly inside it" {
  mark = mark_in(letter, area_within_paper(140, 50, 300, 100), none)
  area = Area { left: 144, top: 63, right: 240, bottom: 84 }
  expect mark == Mark { kind: :reference, area, text: "ENG/87/114" }
  expect boxed(400, 400, 500, 500) is none
}

test "a seal is taken without the typing that it overlaps, unless typing was asked for" {
  expect boxed(60, 140, 290, 260) == (Kind.seal, "WATERWORKS BOARD")
  expect boxed(60, 140, 290, 260, kind: :mention) == (Kind.mention, "Enc. Annex A Page ? of 5")
  expect clicked(168, 166, kind: :seal) == (Kind.seal, "WATERWORKS BOARD")
}

test "any box can be drawn" (area: Area, kind: Kind?) {
  if mark_in(letter, area, kind) is some(mark) {
    expect not mark.text.is_blank() and mark.area.width() > 0 and mark.kind == (kind else mark.kind)
  }
}
