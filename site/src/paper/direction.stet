// Puts the words of a piece in the order that they're drawn, for alphabets that run from right to
// left.
import unicode

// Goes by the word's first letter, and is none for a number or a sign.
pub fn runs_leftward(word: Str) -> Bool? {
  code = Int(try word.char_list().first_where(unicode.is_letter))
  code is 0x590..=0x8ff | 0xfb1d..=0xfdff | 0xfe70..=0xfeff | 0x10800..=0x10fff | 0x1e800..=0x1efff
}

// The words' positions, from left to right. The piece runs the way of its first letter, each
// stretch in it runs its own way, and a word with no letters goes with the one before.
pub fn drawing_order(words: [Str]) -> List<Size> {
  ways = words.map(runs_leftward)
  piece_runs_leftward = ways.filter_map(way => way).first() else false
  var order = List<Size>(), stretch_start = 0, way = piece_runs_leftward
  for at in 0..words.size {
    way = ways[at] else way
    if way == piece_runs_leftward {
      order.push(at)
      stretch_start = at + 1
    } else {
      order.insert(stretch_start, at)
    }
  }

  if piece_runs_leftward { order.reversed() } else { order }
}

expect drawing_order(["a", "12", "b"]) == [0, 1, 2]
expect drawing_order(["12", "מאי", "1991"]) == [2, 1, 0]
expect drawing_order(["Mr", "שלום", "עולם", "wrote"]) == [0, 2, 1, 3]
expect drawing_order(["ميناء", "HB", "7", "كبير"]) == [3, 1, 2, 0]
