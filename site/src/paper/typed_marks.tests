import ../rules/marks { Area }
import ./typist { type_up }

const letter = type_up("""
  scan white
  ends Ref: A/1 | 1~2 March 1987
  title ORDER
  line The annex was lost on 8 March 1987.
  line Enc. Annex A
  pencil 290 700 | (1)
  seal 220 400 | WATERWORKS | BOARD
  """)[0]

test "prose, handwriting, blots and seals are left for the clerk" {
  expect find_typed_marks(letter, []).map(it => it.text) == ["Ref: A/1", "ORDER", "Enc. Annex A"]
}

test "nothing is found twice, or in place of her own mark" {
  expect find_typed_marks(letter, find_typed_marks(letter, [])).is_empty()

  hers = Mark { kind: :heading, area: Area { left: 0, top: 0, right: 9, bottom: 9 }, text: "Mine" }
  expect find_typed_marks(letter, [hers]).map(it => it.text) == ["Ref: A/1", "Enc. Annex A"]
}
