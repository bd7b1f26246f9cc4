// Reads a date.
import time
import ./words { illegible, is_whole_number, tokens }

const day_endings: List<Text> = ["st", "nd", "rd", "th"]

const months: List<Text> = [
  "january", "february", "march", "april", "may", "june", "july", "august", "september", "october",
  "november", "december",
]

// Finds the first date in the text. The day comes before the month, except in 1987-03-12.
pub fn read_date(text: Str) -> time.Date? {
  if text.has(illegible) { return none }
  parts = tokens(text)
  for at in 0..parts.size - 2 {
    (first, month, last) = (parts[at], parts[at + 1], parts[at + 2])
    is_year_first = first.size == 4 and is_whole_number(first)
    date = if is_year_first { date_of(first, month, last) } else { date_of(last, month, first) }
    if date is not none { return date }
  }

  none
}

fn date_of(year: Str, month: Str, day: Str) -> time.Date? {
  time.Date.of(try read_year(year), try read_month(month), try read_day(day))
}

fn read_day(token: Str) -> Int? {
  has_ending = day_endings.any(ending => token.ends_with(ending))
  if has_ending { token[..token.size - 2].to_int() } else { token.to_int() }
}

fn read_year(token: Str) -> Int? {
  year = try token.to_int()
  match token.size {
    4 => year
    2 => year + if year >= 30 { 1900 } else { 2000 }
    else => none
  }
}

fn read_month(token: Str) -> Int? {
  if token.to_int() is some(number) { return number }
  if token.size < 3 { return none }
  1 + try months.find_where(name => name.starts_with(token))
}

// Whether all of a word is a date. "HB/12/5/91" only has one in it.
pub fn is_date(word: Str) -> Bool { tokens(word).size == 3 and read_date(word) is not none }
