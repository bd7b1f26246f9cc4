// Finds the marks that a machine could be sure of. Handwriting, blots and seals need the clerk.
import unicode
import ../rules/counters { is_bare_counter, is_labeled_counter }
import ../rules/labels { is_mention_label, shows_reference }
import ../rules/marks { Mark, is_used }
import ../rules/references { is_other_reference, serial_number }
import ../rules/words { plain_words }
import ../rules/work { Work }
import ./boxing { mark_phrase }
import ./scan { Phrase, Scan }

// A heading is looked for in this many written lines of recognized text.
const heading_lines = 10

// Adds the typed marks of `scan`, which is at `at` in the box, and returns how many there were.
pub fn add_typed_marks(edit work: Work, at: Size, scan: Scan) -> Size {
  // No mark that's there is removed, changed or superseded, on this scan or another.
  claim every index, mark in old work.marks[at] {
    work.marks[at].get(index) == mark
      and is_used(work.marks[at], index) == is_used(old work.marks[at], index)
  }

  claim work.marks == (old work.marks).with_item_at(at, work.marks[at])

  // Finding them again adds none.
  claim find_typed_marks(scan, work.marks[at]).is_empty()

  found = find_typed_marks(scan, work.marks[at])
  for index, mark in found {
    invariant only_adds(old work.marks[at], work.marks[at])
    invariant every done in found[..index] {
      any made in work.marks[at] { made.area == done.area }
    }

    work.add_mark(at, mark)
  }

  found.size
}

// What's added is a mention, or of a kind that the scan didn't have.
spec fn only_adds(before: [Mark], after: [Mark]) -> Bool {
  after.size >= before.size and every index, mark in after {
    if index < before.size {
      mark == before[index]
    } else {
      mark.kind is :mention or every made in before { made.kind != mark.kind }
    }
  }
}

// Leaves out anything that would repeat or supersede one of the marks that she has made.
pub fn find_typed_marks(scan: Scan, made: [Mark]) -> List<Mark> {
  claim every found in result { not scan.is_recognized() or is_no_stray_figure(scan, found) }

  sure_marks(scan).filter(found => not made.any(mark => clashes(scan, mark, found)))
}

fn clashes(scan: Scan, mark: Mark, found: Mark) -> Bool {
  has_words = mark.area.overlaps(found.area) and not scan.has_seal_at(mark.area)
  mark.area == found.area or has_words or (mark.kind == found.kind and found.kind is not :mention)
}

// A "?" in recognized text leaves a date or a counter as unsure as a blot does.
fn sure_marks(scan: Scan) -> List<Mark> {
  typed = if scan.is_recognized() {
    recognized_marks(scan)
  } else {
    scan.phrases.filter_map(typed_mark)
  }

  typed.filter(mark => mark.is_readable())
}

// A counter that has nothing but digits, points and commas is a whole number with a line to itself.
// So it's never a paragraph's number, a price or a quantity in a table.
spec fn is_no_stray_figure(scan: Scan, mark: Mark) -> Bool {
  is_figure = every byte in mark.text.bytes { byte is '0'..='9' | '.' | ',' }
  if mark.kind is not :counter or not is_figure { return true }
  (every byte in mark.text.bytes { byte is '0'..='9' }) and any piece in scan.phrases {
    mark_phrase(piece, none) == mark and scan.phrases.count(other => other.y == piece.y) == 1
  }
}

// A table's cells have no face of their own in recognized text, so only a piece's form and its
// place can tell it from one. The heading has already been picked out.
fn recognized_marks(scan: Scan) -> List<Mark> {
  claim every mark in result { is_no_stray_figure(scan, mark) }

  (top, foot) = (scan.phrases.first()?.y, scan.phrases.last()?.y)
  has_one_at_top = scan.phrases.count(other => other.y == top) == 1
  has_one_at_foot = scan.phrases.count(other => other.y == foot) == 1
  var marks = List<Mark>()
  for piece in scan.phrases {
    mark = typed_mark(piece) else continue
    is_alone = (piece.y == top and has_one_at_top) or (piece.y == foot and has_one_at_foot)
    is_taken = match mark.kind {
      :counter => is_labeled_counter(mark.text) or (is_alone and is_bare_counter(mark.text))
      :date | :reference =>
        not marks.any(earlier => earlier.kind == mark.kind) and not is_other_reference(mark.text)
      else => true
    }

    if is_taken { marks.push(mark) }
  }

  marks
}

// Recognized text has no bold type to show its heading, so that's the last piece near the top that
// could be one. It's picked as the sheet is set, and is given a heading's face, so that a click or
// a box takes it for the heading too, as in a made-up record.
pub fn pick_out_heading(edit pieces: [Phrase]) {
  if pieces[..end_of_lines(pieces, heading_lines)].find_last_where(could_be_heading) is some(at) {
    pieces[at].face = :typed_title
  }
}

// How many pieces there are in the first `count` written lines.
fn end_of_lines(pieces: [Phrase], count: Int) -> Size {
  var lines = 0
  for at, piece in pieces {
    if at == 0 or piece.y != pieces[at - 1].y { lines += 1 }
    if lines > count { return at }
  }

  pieces.size
}

fn could_be_heading(piece: Phrase) -> Bool {
  is_in_capitals = piece.text.chars.all(sign => unicode.upper_char(sign) == sign)
  is_in_capitals
    and has_four_capitals(piece.text)
    and typed_mark(piece) is none
    and not is_other_reference(piece.text)
}

fn has_four_capitals(text: Str) -> Bool {
  words = unicode.split_where(text, sign => {
    not unicode.is_letter(sign) and unicode.mark_category(sign) is none
  })

  words.any(word => word.char_list().count(unicode.is_upper) >= 4)
}

fn typed_mark(phrase: Phrase) -> Mark? {
  claim if result is some(mark) { mark == mark_phrase(phrase, none) }

  if phrase.face is not :typed | :title | :typed_title or phrase.blot is not none { return none }
  mark = mark_phrase(phrase, none)
  words = plain_words(phrase.text)
  is_sure = match mark.kind {
    :heading => phrase.face is :title | :typed_title
    :mention => words.first() is some(word) and is_mention_label(word)
    :date => words.size <= 3
    :reference => words.any(word => shows_reference(word)) or serial_number(mark.text) is not none
    :counter => true
    :seal => false
  }

  if is_sure { mark } else { none }
}
