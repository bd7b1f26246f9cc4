// Sets a scan's recognized lines out as a typed sheet, with their own spacing. Marks are saved by
// where they are on the paper, so a change here would move the words from under them.
import ./scan {
  Face, Phrase, Scale, Scan, columns_of, first_baseline, full_scale, last_baseline, left_margin,
  line_height, right_margin, scaled,
}
import ./typed_marks { could_be_heading }

const tab_stop = 8

// A line of 200 wide characters takes this many. Only tabs can make one longer.
const most_columns = 400

// A heading is looked for in this many written lines.
const heading_lines = 10

// Words with single spaces between them, from the column `start` up to `end`.
data Piece { start: Int, end: Int, text: Text }

pub fn typeset(lines: [Text]) -> Scan {
  var rows = lines.map(line => pieces_of(line, has_tab_stops: true))
  if widest(rows) > most_columns {
    rows = lines.map(line => pieces_of(line, has_tab_stops: false))
  }

  scale = scale_to_fit(widest(rows), rows.size)
  var phrases = List<Phrase>()
  for at, row in rows {
    y = first_baseline + at * scaled(line_height, scale)
    for piece in row {
      x = left_margin + Face.typed.width_of(piece.start, scale: scale)
      phrases.push(Phrase { x, y, face: :typed, text: piece.text, scale })
    }
  }

  near_top = rows.map(row => row.size).filter(size => size > 0).first_items(heading_lines).sum()
  if phrases[..near_top].find_last_where(could_be_heading) is some(at) {
    phrases[at].face = :typed_title
  }

  Scan { stock: :plain, phrases }
}

// A tab, or two or more spaces, separates the pieces. Without stops, a tab is as wide as two
// spaces.
fn pieces_of(line: Str, has_tab_stops: Bool) -> List<Piece> {
  var pieces = List<Piece>(), column = 0
  for cell in line.split('\t') {
    var follows_word = false
    for word in cell.split(' ') {
      end = column + columns_of(word)
      if follows_word and not word.is_empty() {
        edit piece = pieces[pieces.size - 1]
        piece.text.add(" {word}")
        piece.end = end
      } else if not word.is_empty() {
        pieces.push(Piece { start: column, end, text: word })
      }

      follows_word = not word.is_empty()
      column = end + 1
    }

    column = if has_tab_stops { column.ceil_div(tab_stop) * tab_stop } else { column + 1 }
  }

  pieces
}

fn widest(rows: [List<Piece>]) -> Int { rows.filter_map(row => row.last()?.end).max() else 0 }

fn scale_to_fit(columns: Int, lines: Size) -> Scale {
  for scale in reverse 2..=full_scale {
    fits_across = left_margin + Face.typed.width_of(columns, scale: scale) <= right_margin
    fits_down = first_baseline + (lines - 1) * scaled(line_height, scale) <= last_baseline
    if fits_across and fits_down { return scale }
  }

  1
}
