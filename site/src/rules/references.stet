// Reads a marked reference, and finds the references that other text gives.
import unicode
import ./dates { is_date }
import ./labels { is_number_label, is_reference_label, label_word }
import ./words { has_digit, illegible, is_whole_number, reference_words, tokens, trim_reference }

const label_ends = ascii_set(": \t\r\n")

// A reference without its label and in capitals, so that two can be compared as they are.
pub fn read_reference(text: Str) -> Text? {
  // The claims about which marks count rely on this.
  claim never panics
  claim terminates

  if text.has(illegible) { return none }
  reference = trim_reference(without_label(serial_number(text) else text))
  if reference.is_empty() { none } else { unicode.upper(reference.words().list().join(" ")) }
}

// Each word of a label ends at a space or a colon.
fn without_label(text: Str) -> Str {
  var rest = text
  loop {
    (word, after) = rest.cut_in(label_ends)
    bare = trim_reference(word)
    if not bare.is_empty() and not is_reference_label(bare) { return rest }
    rest = after else return ""
  }
}

// The number, if the text is just "No." and a number, such as "No. 12/91".
pub fn serial_number(text: Str) -> Str? {
  start = try text.bytes.find_where(byte => byte.is_digit())
  parts = tokens(text)
  if is_number_label(try parts.first()) and parts[1..].all(part => is_whole_number(part)) {
    text[start..]
  } else {
    none
  }
}

// "Your ref" brings in the other party's number. "Your reference" may also begin a sentence.
pub fn is_other_reference(text: Str) -> Bool {
  [first, second, ..] = tokens(text) else return false
  match (label_word(first), label_word(second)) {
    (some(:your), some(:ref)) => true
    (some(:your), some(:reference)) => has_digit(text)
    else => false
  }
}

// The references that a mention or a heading gives: each number after "No.", and each word that has
// a digit and a "/" or "-" and isn't a date.
pub fn references_in(text: Str) -> List<Text> {
  words = reference_words(text)
  var found = List<Text>()
  for at, word in words {
    is_number = at > 0 and is_number_label(words[at - 1]) and has_digit(word)
    if is_number or (is_code(word) and not is_date(word)) { found.push(word) }
  }

  found
}

pub fn is_code(word: Str) -> Bool { has_digit(word) and (word.has('/') or word.has('-')) }
