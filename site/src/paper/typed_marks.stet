// Finds the marks that a machine could be sure of. Handwriting, blots and seals need the clerk.
import ../rules/marks { Mark }
import ../rules/reading { plain_words }
import ./boxing { mark_phrase }
import ./scan { Phrase, Scan }

// Leaves out anything that would repeat or supersede one of the marks that she has made.
pub fn find_typed_marks(scan: Scan, made: [Mark]) -> List<Mark> {
  scan.phrases.filter_map(sure_mark).filter(found => {
    not made.any(mark => {
      has_words = mark.area.overlaps(found.area) and not scan.has_seal_at(mark.area)
      has_words or (mark.kind == found.kind and found.kind is not :mention)
    })
  })
}

fn sure_mark(phrase: Phrase) -> Mark? {
  if phrase.face is not :typed | :title or phrase.blot is not none { return none }
  mark = mark_phrase(phrase, none)
  words = plain_words(phrase.text)
  is_sure = match mark.kind {
    :heading => phrase.face is :title
    :mention => words.first() == "enc"
    :date => words.size <= 3
    :reference => words.has("ref") or words.has("no")
    :counter => true
    :seal => false
  }

  if is_sure { mark } else { none }
}
