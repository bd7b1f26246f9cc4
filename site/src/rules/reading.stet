// Reads counters, dates and references out of the text that a clerk has boxed.
import time
import unicode

pub type SheetNumber = Int where 1 <= it <= 999

// "Page 2 of 4" has a total, and "- 2 -" doesn't.
pub data Counter { number: SheetNumber, total: SheetNumber? = none }

// This stands for a character that couldn't be made out. Nothing is read from text that has one,
// since "Page ? of 4" would otherwise pass for page 4.
pub const illegible = '?'

const counter_words: List<Text> = ["page", "p", "sheet", "no", "of"]
const counter_labels: List<Text> = ["page", "sheet", "p."]
const dashes: List<Text> = ["-", "–", "—"]
const reference_labels: List<Text> = ["our", "your", "ref", "reference", "no", "file"]
const label_ends = ascii_set(": \t\r\n")
const brackets: List<(Char, Char)> = [('(', ')'), ('[', ']'), ('{', '}'), ('<', '>')]
const printers_signs = "“”„‘’‚«»‹›–—…".char_list()
const day_endings: List<Text> = ["st", "nd", "rd", "th"]

const months: List<Text> = [
  "january", "february", "march", "april", "may", "june", "july", "august", "september", "october",
  "november", "december",
]

pub fn Counter.label(self) -> Text {
  if @total is some(total) { "{@number} of {total}" } else { "{@number}" }
}

pub fn read_counter(text: Str) -> Counter? {
  if text.has(illegible) or lacks_number(text) { return none }
  match tokens(text).filter(token => not counter_words.has(token)) {
    [number] => Counter { number: try read_sheet_number(number) }
    [number, total] => counter_of(try read_sheet_number(number), try read_sheet_number(total))
    else => none
  }
}

// In "of 4" and "/4", the first figure is the total.
fn lacks_number(text: Str) -> Bool {
  figure = text.bytes.find_where(byte => byte.is_digit()) else return true
  lead = text.first_bytes(figure).trim()
  lead.ends_with("/") or tokens(lead).has("of")
}

fn read_sheet_number(token: Str) -> SheetNumber? { SheetNumber.of(try token.to_int()) }

fn counter_of(number: SheetNumber, total: SheetNumber) -> Counter? {
  if number <= total { Counter { number, total } } else { none }
}

// "Page 2", "Sheet 2 of 3", "p. 2" and "- 2 -" say by themselves that they're counters.
pub fn is_labeled_counter(text: Str) -> Bool {
  claim if result { text.size > 0 and text[0] is not '0'..='9' | '.' | ',' }

  counter_labels.any(label => text.bytes.starts_with_no_case_ascii(label))
    or is_between_dashes(text)
}

fn is_between_dashes(text: Str) -> Bool {
  dashes.any(dash => text.starts_with(dash))
    and dashes.any(dash => text.ends_with(dash))
    and is_whole_number(with_hyphens(text).bytes.trim_chars(ascii_set("- ")))
}

fn with_hyphens(text: Str) -> Text { text.replace("–", "-").replace("—", "-") }

// "2", "(2)", "2/3" and "2 of 3" may be counters, or may be quantities.
pub fn is_bare_counter(text: Str) -> Bool {
  claim if result {
    is_whole_number(text) or any byte in text.bytes { byte is '(' | '/' | ' ' }
  }

  if text.strip_prefix("(")?.strip_suffix(")") is some(inside) { return is_whole_number(inside) }
  lower = text.lower_ascii()
  (number, total) = if text.has('/') { lower.cut('/') } else { lower.cut_text(" of ") }
  is_whole_number(number) and (total is not some(it) or is_whole_number(it))
}

pub fn is_whole_number(text: [u8]) -> Bool {
  not text.is_empty() and text.all(byte => byte.is_digit())
}

// Finds the first date in the text. The day comes before the month, except in 1987-03-12.
pub fn read_date(text: Str) -> time.Date? {
  if text.has(illegible) { return none }
  parts = tokens(text)
  for at in 0..parts.size - 2 {
    (first, month, last) = (parts[at], parts[at + 1], parts[at + 2])
    is_year_first = first.size == 4 and is_whole_number(first)
    date = if is_year_first { date_of(first, month, last) } else { date_of(last, month, first) }
    if date is not none { return date }
  }

  none
}

fn date_of(year: Str, month: Str, day: Str) -> time.Date? {
  time.Date.of(try read_year(year), try read_month(month), try read_day(day))
}

fn read_day(token: Str) -> Int? {
  has_ending = day_endings.any(ending => token.ends_with(ending))
  if has_ending { token[..token.size - 2].to_int() } else { token.to_int() }
}

fn read_year(token: Str) -> Int? {
  year = try token.to_int()
  match token.size {
    4 => year
    2 => year + if year >= 30 { 1900 } else { 2000 }
    else => none
  }
}

fn read_month(token: Str) -> Int? {
  if token.to_int() is some(number) { return number }
  if token.size < 3 { return none }
  1 + try months.find_where(name => name.starts_with(token))
}

// A reference without its label and in capitals, so that two can be compared as they are.
pub fn read_reference(text: Str) -> Text? {
  // The claims about which marks count rely on this.
  claim never panics
  claim terminates

  if text.has(illegible) { return none }
  reference = without_punctuation(without_label(serial_number(text) else text))
  if reference.is_empty() { none } else { unicode.upper(reference.words().list().join(" ")) }
}

// Each word of a label ends at a space or a colon.
fn without_label(text: Str) -> Str {
  var rest = text
  loop {
    (word, after) = rest.cut_in(label_ends)
    bare = without_punctuation(word)
    if not bare.is_empty() and not reference_labels.has(bare.lower_ascii()) { return rest }
    rest = after else return ""
  }
}

// Takes off what's round a text. A bracket stays if its partner is inside, as in "3(a)".
fn without_punctuation(text: Str) -> Text {
  signs = text.char_list()
  first = signs.find_where(sign => not is_punctuation(sign)) else return ""
  last = signs.find_last_where(sign => not is_punctuation(sign)) else first
  var start = first, end = last + 1
  for (opening, closing) in brackets {
    var open = List<Size>()
    for at, sign in signs {
      if sign == opening { open.push(at) }
      if sign == closing and open.pop() is some(partner) {
        if first <= partner <= last { end = max(end, at + 1) }
        if first <= at <= last { start = min(start, partner) }
      }
    }
  }

  Text.from_chars(signs[start..end])
}

fn is_punctuation(sign: Char) -> Bool {
  (sign < '\u{80}' and not unicode.is_letter(sign) and not sign.is_digit())
    or printers_signs.has(sign)
}

// The references that a mention or a heading gives: each number after "No.", and each word that has
// a digit and a "/" or "-" and isn't a date.
pub fn references_in(text: Str) -> List<Text> {
  words = reference_words(text)
  var found = List<Text>()
  for at, word in words {
    is_number = at > 0 and words[at - 1] == "NO" and has_digit(word)
    if is_number or (is_code(word) and not is_date(word)) { found.push(word) }
  }

  found
}

pub fn is_code(word: Str) -> Bool { has_digit(word) and (word.has('/') or word.has('-')) }

fn has_digit(text: Str) -> Bool { text.bytes.any(byte => byte.is_digit()) }

// "HB/12/5/91" only has a date in it.
fn is_date(word: Str) -> Bool { tokens(word).size == 3 and read_date(word) is not none }

// The words of a text, each as it would be in a reference. A label is a word of its own, even if
// it runs into its number.
pub fn reference_words(text: Str) -> List<Text> {
  var words = List<Text>()
  for written in unicode.upper(text).words() {
    word = without_punctuation(written)
    (label, rest) = unicode.split_prefix_where(word, unicode.is_letter)
    if runs_into(label, rest) {
      words.push(label)
      words.push(without_punctuation(rest))
    } else if not word.is_empty() {
      words.push(word)
    }
  }

  words
}

// "No.12", "No12" and "Ref:HB/7" begin with a label, but "NO/12" doesn't.
fn runs_into(label: Str, rest: Str) -> Bool {
  match rest.get(0) {
    some('.' | ':') => label is "ENC" | "ENCL" or reference_labels.has(label.lower_ascii())
    some('0'..='9') => label == "NO"
    else => false
  }
}

// "Your ref" brings in the other party's number. "Your reference" may also begin a sentence.
pub fn is_other_reference(text: Str) -> Bool {
  match tokens(text) {
    ["your", "ref", ..] => true
    ["your", "reference", ..] => has_digit(text)
    else => false
  }
}

// The number, if the text is just "No." and a number, such as "No. 12/91".
pub fn serial_number(text: Str) -> Str? {
  start = try text.bytes.find_where(byte => byte.is_digit())
  parts = tokens(text)
  if parts.first() == "no" and parts[1..].all(part => is_whole_number(part)) {
    text[start..]
  } else {
    none
  }
}

// The words of a text in lower case, without the punctuation round them. What's inside a word
// stays, apart from a colon, which divides it.
pub fn plain_words(text: Str) -> List<Text> {
  lower = unicode.lower(text).replace(":", " ")
  lower.words().list().map(trim_punctuation).filter(word => not word.is_empty())
}

fn trim_punctuation(word: [u8]) -> Text {
  start = word.find_where(is_word_byte) else return ""
  end = word.find_last_where(is_word_byte) else start
  word[start..end + 1].utf8_lossy()
}

// The runs of letters and digits, in lower case.
fn tokens(text: Str) -> List<Text> {
  spaced = with_hyphens(text).bytes.map(byte => {
    if is_word_byte(byte) { byte } else { ' ' }
  })

  plain_words(spaced.utf8_lossy())
}

// Anything outside ASCII is taken to be part of a letter.
fn is_word_byte(byte: u8) -> Bool { byte is 'a'..='z' | 'A'..='Z' | '0'..='9' or byte >= 128 }
