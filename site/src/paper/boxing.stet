// Turns a box that's drawn on a scan into a mark: what's written inside, and what it seems to be.
import ../rules/counters { read_counter }
import ../rules/dates { read_date }
import ../rules/labels { is_mention_label, shows_reference }
import ../rules/marks { Area, Kind, Mark }
import ../rules/references { is_code, serial_number }
import ../rules/words { illegible, plain_words }
import ./scan { Face, Phrase, Scan, Seal, Word, area_within_paper, scaled }

// The space that a mark leaves round its words.
const padding = 3

// Besides its label, these words suggest that a line mentions an attachment.
const mention_words: List<Text> = ["enclosed", "annex", "appendix", "attached"]

// The mark closes in on the words that are mostly inside `area`. A seal that's mostly inside is
// taken alone, unless she has asked for a kind that's written and there's writing there too.
pub fn mark_in(scan: Scan, area: Area, kind: Kind?) -> Mark? {
  words = scan.phrases.flat_map(words_of).filter(word => is_mostly_in(word.area, area))
  seal = scan.seals.first_where(seal => is_mostly_in(seal.area(), area))
  if seal is some(found) and (words.is_empty() or (kind else :seal) is :seal) {
    return mark_seal(found, kind)
  }

  if words.is_empty() { none } else { mark_words(words, kind) }
}

// A click takes the whole of the line or the seal that it's on. In small print it may be within
// reach of several lines, and takes the nearest.
pub fn mark_at(scan: Scan, x: Int, y: Int, kind: Kind?) -> Mark? {
  point = area_within_paper(x - padding, y - padding, x + padding, y + padding)
  within_reach = scan.phrases.filter(phrase => phrase.area().overlaps(point))
  phrase = within_reach.min_by(phrase => distance(phrase.area(), x, y))
  seal = scan.seals.first_where(seal => seal.area().overlaps(point))
  if seal is some(found) and (phrase is none or kind == :seal) { return mark_seal(found, kind) }
  mark_phrase(try phrase, kind)
}

fn distance(area: Area, x: Int, y: Int) -> Int {
  max(max(area.left - x, x + 1 - area.right), 0) + max(max(area.top - y, y + 1 - area.bottom), 0)
}

pub fn mark_phrase(phrase: Phrase, kind: Kind?) -> Mark { mark_words(words_of(phrase), kind) }

pub fn mark_seal(seal: Seal, kind: Kind?) -> Mark {
  Mark { kind: kind else :seal, area: seal.area(), text: seal.text() }
}

fn mark_words(words: [Word], kind: Kind?) -> Mark {
  require not words.is_empty()

  text = words.map(word => word.text).join(" ")
  var area = words[0].area
  for word in words {
    area.left = min(area.left, word.area.left)
    area.top = min(area.top, word.area.top)
    area.right = max(area.right, word.area.right)
    area.bottom = max(area.bottom, word.area.bottom)
  }

  area = padded(area, scaled(padding, words[0].scale))
  Mark { kind: kind else guess_kind(text, words[0].face), area, text }
}

fn padded(area: Area, space: Int) -> Area {
  area_within_paper(area.left - space, area.top - space, area.right + space, area.bottom + space)
}

fn words_of(phrase: Phrase) -> List<Word> { Phrase { ..phrase, text: as_read(phrase) }.words() }

// A person can make out what's under a blot, but the page can't.
fn as_read(phrase: Phrase) -> Text {
  var bytes = List<u8>()
  bytes.extend(phrase.text)
  if phrase.blot is some(at) { bytes[at] = illegible }
  bytes.utf8_lossy()
}

// At least two fifths of it each way, so that a hurried box still catches what it was meant to.
fn is_mostly_in(inner: Area, outer: Area) -> Bool {
  across = min(inner.right, outer.right) - max(inner.left, outer.left)
  down = min(inner.bottom, outer.bottom) - max(inner.top, outer.top)
  across * 5 >= inner.width() * 2 and down * 5 >= inner.height() * 2
}

// A blot is taken for a digit here, and so is the number that a box round "of 5" has missed, since
// the kind can be told without knowing which one.
fn guess_kind(text: Str, face: Face) -> Kind {
  filled = text.replace("?", "1")
  words = plain_words(filled)
  if face is :title | :typed_title | :letterhead { return :heading }
  if serial_number(filled) is not none { return :reference }
  if read_counter(filled) is not none { return :counter }
  if words.first() == "of" and read_counter("1 {filled}") is not none { return :counter }
  if words.any(word => is_mention_label(word) or mention_words.has(word)) { return :mention }
  has_code = words.size <= 3 and words.any(word => is_code(word))
  if has_code and words.any(word => shows_reference(word)) { return :reference }
  if read_date(filled) is not none { return :date }
  if has_code { :reference } else { :heading }
}
