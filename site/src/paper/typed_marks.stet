// Finds the marks that a machine could be sure of. Handwriting, blots and seals need the clerk.
import unicode
import ../rules/marks { Mark }
import ../rules/reading { plain_words }
import ./boxing { mark_phrase }
import ./scan { Phrase, Scan }

// Leaves out anything that would repeat or supersede one of the marks that she has made.
pub fn find_typed_marks(scan: Scan, made: [Mark]) -> List<Mark> {
  scan.phrases.filter_map(sure_mark).filter(found => {
    not made.any(mark => {
      has_words = mark.area.overlaps(found.area) and not scan.has_seal_at(mark.area)
      has_words or (mark.kind == found.kind and found.kind is not :mention)
    })
  })
}

// A "?" in recognized text leaves a date or a counter as unsure as a blot does.
fn sure_mark(phrase: Phrase) -> Mark? {
  mark = try typed_mark(phrase)
  if mark.is_readable() { mark } else { none }
}

// Recognized text has no bold type to show which piece is the heading.
pub fn could_be_heading(piece: Phrase) -> Bool {
  is_in_capitals = piece.text.chars.all(sign => unicode.upper_char(sign) == sign)
  is_in_capitals and has_four_capitals(piece.text) and typed_mark(piece) is none
}

fn has_four_capitals(text: Str) -> Bool {
  words = unicode.split_where(text, sign => {
    not unicode.is_letter(sign) and unicode.mark_category(sign) is none
  })

  words.any(word => word.char_list().count(unicode.is_upper) >= 4)
}

fn typed_mark(phrase: Phrase) -> Mark? {
  if phrase.face is not :typed | :title | :typed_title or phrase.blot is not none { return none }
  mark = mark_phrase(phrase, none)
  words = plain_words(phrase.text)
  is_sure = match mark.kind {
    :heading => phrase.face is :title | :typed_title
    :mention => words.first() == "enc"
    :date => words.size <= 3
    :reference => words.has("ref") or words.has("no")
    :counter => true
    :seal => false
  }

  if is_sure { mark } else { none }
}
