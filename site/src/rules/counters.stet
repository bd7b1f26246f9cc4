// Reads a page counter, and tells one from the other figures on a sheet.
import ./words { illegible, is_whole_number, tokens, with_hyphens }

pub type SheetNumber = Int where 1 <= it <= 999

// "Page 2 of 4" has a total, and "- 2 -" doesn't.
pub data Counter { number: SheetNumber, total: SheetNumber? = none }

const counter_words: List<Text> = ["page", "p", "sheet", "no", "of"]
const counter_labels: List<Text> = ["page", "sheet", "p."]
const dashes: List<Text> = ["-", "–", "—"]

pub fn Counter.label(self) -> Text {
  if @total is some(total) { "{@number} of {total}" } else { "{@number}" }
}

pub fn read_counter(text: Str) -> Counter? {
  if text.has(illegible) or lacks_number(text) { return none }
  match tokens(text).filter(token => not counter_words.has(token)) {
    [number] => Counter { number: try read_sheet_number(number) }
    [number, total] => counter_of(try read_sheet_number(number), try read_sheet_number(total))
    else => none
  }
}

// In "of 4" and "/4", the first figure is the total.
fn lacks_number(text: Str) -> Bool {
  figure = text.bytes.find_where(byte => byte.is_digit()) else return true
  lead = text.first_bytes(figure).trim()
  lead.ends_with("/") or tokens(lead).has("of")
}

fn read_sheet_number(token: Str) -> SheetNumber? { SheetNumber.of(try token.to_int()) }

fn counter_of(number: SheetNumber, total: SheetNumber) -> Counter? {
  if number <= total { Counter { number, total } } else { none }
}

// "Page 2", "Sheet 2 of 3", "p. 2" and "- 2 -" say by themselves that they're counters.
pub fn is_labeled_counter(text: Str) -> Bool {
  claim if result { text.size > 0 and text[0] is not '0'..='9' | '.' | ',' }

  counter_labels.any(label => text.bytes.starts_with_no_case_ascii(label))
    or is_between_dashes(text)
}

fn is_between_dashes(text: Str) -> Bool {
  dashes.any(dash => text.starts_with(dash))
    and dashes.any(dash => text.ends_with(dash))
    and is_whole_number(with_hyphens(text).bytes.trim_chars(ascii_set("- ")))
}

// "2", "(2)", "2/3" and "2 of 3" may be counters, or may be quantities.
pub fn is_bare_counter(text: Str) -> Bool {
  claim if result {
    is_whole_number(text) or any byte in text.bytes { byte is '(' | '/' | ' ' }
  }

  if text.strip_prefix("(")?.strip_suffix(")") is some(inside) { return is_whole_number(inside) }
  lower = text.lower_ascii()
  (number, total) = if text.has('/') { lower.cut('/') } else { lower.cut_text(" of ") }
  is_whole_number(number) and (total is not some(it) or is_whole_number(it))
}
