// Sets a scan's recognized lines out as a typed sheet, with their own spacing. Marks are saved by
// where they are on the paper, so a change here would move the words from under them.
import ./scan {
  Face, Phrase, Scale, Scan, columns_of, first_baseline, full_scale, last_baseline, left_margin,
  line_height, right_margin, scaled,
}
import ./typed_marks { pick_out_heading }

const tab_stop = 8

// A line of 200 wide characters takes this many. Only tabs can make one longer.
const most_columns = 400

// Words with single spaces between them, from the column `start` up to `end`.
data Piece { start: Int, end: Int, text: Text }

// The sheet has every word of the lines, once and in order, and no others.
pub spec fn has_words_of(scan: Scan, lines: [Text]) -> Bool {
  scan.phrases.flat_map(phrase_words) == lines.flat_map(line => line_words(line))
}

spec fn line_words(line: [u8]) -> [List<u8>] { line.parts('\t').flat_map(cell => cell_words(cell)) }
spec fn cell_words(cell: [u8]) -> [List<u8>] { cell.parts(' ').filter(word => word.size > 0) }
spec fn piece_words(piece: Piece) -> [List<u8>] { piece.text.parts(' ') }
spec fn phrase_words(phrase: Phrase) -> [List<u8>] { phrase.text.parts(' ') }

pub fn typeset(lines: [Text]) -> Scan {
  claim has_words_of(result, lines)
  claim result.is_recognized()

  var rows = lines.map(line => pieces_of(line, has_tab_stops: true))
  if widest(rows) > most_columns {
    rows = lines.map(line => pieces_of(line, has_tab_stops: false))
  }

  scale = scale_to_fit(widest(rows), rows.size)
  var phrases = List<Phrase>()
  for at, row in rows {
    invariant phrases.flat_map(phrase_words) == lines[..at].flat_map(line => line_words(line))

    phrases.append(set_row(row, first_baseline + at * scaled(line_height, scale), scale))
  }

  pick_out_heading(edit phrases)
  Scan { stock: :plain, phrases }
}

fn set_row(row: [Piece], y: Int, scale: Scale) -> List<Phrase> {
  claim result.flat_map(phrase_words) == row.flat_map(piece_words)

  phrases = row.map(piece => {
    x = left_margin + Face.typed.width_of(piece.start, scale: scale)
    Phrase { x, y, face: :typed, text: piece.text, scale }
  })

  proof flat_map_same(phrases, phrase_words, row, piece_words)
  phrases
}

// A tab, or two or more spaces, separates the pieces. Without stops, a tab is as wide as two
// spaces.
fn pieces_of(line: Str, has_tab_stops: Bool) -> List<Piece> {
  claim result.flat_map(piece_words) == line_words(line)

  var pieces = List<Piece>(), column = 0
  for at, cell in line.split('\t').list() {
    invariant pieces.flat_map(piece_words) == line.parts('\t')[..at].flat_map(it => cell_words(it))

    pieces.append(pieces_in_cell(cell, column))
    end = column + columns_of(cell)
    column = if has_tab_stops { (end / tab_stop + 1) * tab_stop } else { end + 2 }
  }

  pieces
}

// A cell is what lies between two tabs.
fn pieces_in_cell(cell: Str, start: Int) -> List<Piece> {
  claim result.flat_map(piece_words) == cell_words(cell)

  var pieces = List<Piece>(), column = start
  for word in cell.split(' ').list() {
    end = column + columns_of(word)
    if not word.is_empty() {
      add_word(edit pieces, Piece { start: column, end, text: word })
    }

    column = end + 1
  }

  pieces
}

fn add_word(edit pieces: List<Piece>, take word: Piece) {
  proved require not word.text.has(' ')
  claim pieces.flat_map(piece_words) == (old pieces).flat_map(piece_words) + [word.text.bytes]

  proof parts_one(word.text, ' ')
  if pieces.last()?.end == word.start - 1 and pieces.pop() is some(last) {
    pieces.push(Piece { start: last.start, end: word.end, text: "{last.text} {word.text}" })
  } else {
    pieces.push(word)
  }
}

fn widest(rows: [List<Piece>]) -> Int { rows.filter_map(row => row.last()?.end).max() else 0 }

fn scale_to_fit(columns: Int, lines: Size) -> Scale {
  for scale in reverse 2..=full_scale {
    fits_across = left_margin + Face.typed.width_of(columns, scale: scale) <= right_margin
    fits_down = first_baseline + (lines - 1) * scaled(line_height, scale) <= last_baseline
    if fits_across and fits_down { return scale }
  }

  1
}
