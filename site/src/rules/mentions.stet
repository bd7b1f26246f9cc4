// Whether a mention, such as "Enc. Invoice No. 17/91", is of a certain document. It is if it has
// the document's marked reference or its name, and their references agree. attachments.stet says
// how far each kind of match reaches.
import unicode
import ./labels { is_number_label }
import ./references { references_in }
import ./summary { Summary }
import ./words { is_whole_number, plain_words, reference_words }

const attachment_words: List<Text> = ["annex", "appendix", "attachment", "enclosure", "schedule"]

pub fn matches(mention: Str, document: Summary) -> Bool {
  matches_by_reference(mention, document, marked_words(document))
    or matches_by_name(mention, document)
}

// `marked` is `marked_words(document)`, so that it's only read once for many mentions.
pub fn matches_by_reference(mention: Str, document: Summary, marked: [Text]) -> Bool {
  has_reference(mention, marked) and references_agree(mention, document)
}

pub fn matches_by_name(mention: Str, document: Summary) -> Bool {
  document.heading is some(heading)
    and has_name(mention, heading)
    and references_agree(mention, document)
}

// The words of the document's marked reference, if it has one.
pub fn marked_words(document: Summary) -> List<Text> { reference_words(document.reference else "") }

// They agree if the mention gives no reference, or the document has none, or the mention gives one
// that the document has, in its heading or marked.
pub fn references_agree(mention: Str, document: Summary) -> Bool {
  (given, in_heading) = (references_in(mention), references_in(document.heading else ""))
  if given.is_empty() or in_heading.any(reference => given.has(reference)) { return true }
  if document.reference is none { return in_heading.is_empty() }

  // A marked reference has to be given whole, apart from the name in "Invoice No. 17/91".
  marked = marked_words(document)
  number = marked[(marked.find_where(word => is_number_label(word)) else -1) + 1..]
  has_phrase(reference_words(mention), number) and number.any(word => given.has(word))
}

fn has_reference(mention: Str, marked: [Text]) -> Bool {
  // Every mention is tried on every later document, so most are ruled out without being read.
  unicode.upper(mention).contains(marked.last() else return false)
    and has_phrase(reference_words(mention), marked)
    and counts_as_reference(marked, mention)
}

// A document may be No. 12, but the 12 of "12 April" is no reference. So a plain figure only counts
// in a mention that gives a reference.
fn counts_as_reference(words: [Text], mention: Str) -> Bool {
  is_figure = words.all(word => is_whole_number(word))
  if is_figure { references_in(mention).size > 0 } else { true }
}

// "Annex A" is matched by those two words alone, and any other heading has to be mentioned whole.
fn has_name(mention: Str, heading: Str) -> Bool {
  words = plain_words(heading)
  is_lettered = words.size > 2 and attachment_words.has(words[0]) and words[1] != "of"
  has_phrase(plain_words(mention), if is_lettered { words[..2] } else { words[..] })
}

fn has_phrase(words: [Text], phrase: [Text]) -> Bool {
  if phrase.is_empty() { return false }
  for at in 0..=words.size - phrase.size {
    if words[at..at + phrase.size] == phrase { return true }
  }

  false
}
