// Reads the text that a scanner has recognized, which has a form feed between scans.
import unicode
import ./refusal { Refusal, max_characters, max_lines, max_scans }

const form_feed = '\u{c}'

// Each scan's lines, without the blank ones at its top and foot.
pub fn read_recognized(file: [u8]) -> List<List<Text>> {
  claim if succeeds and file.utf8() is some(text) and tidied(text) returns plain {
    are_scans_of(plain, result)
  }

  // UTF-16 can pass for UTF-8, but has a zero beside each Latin letter.
  if file.has(0) { fail Refusal.not_text }
  scans = split_scans(tidied(file.utf8() else fail Refusal.not_text))
  check_scans(scans)
  scans
}

// Leaves one kind of line ending and one kind of space. Where files were joined, a byte-order mark
// may begin any scan.
fn tidied(text: Str) -> Text {
  lined = text.replace("\u{feff}", "").replace("\r\n", "\n").replace("\r", "\n")
  unicode.split_where(lined, is_odd_space).join(" ")
}

fn is_odd_space(sign: Char) -> Bool { sign is not ' ' | '\t' | '\n' | '\u{c}' and sign.is_space() }

// Each stretch between form feeds is a scan, except the last if that has no writing.
spec fn are_scans_of(text: [u8], scans: [List<Text>]) -> Bool {
  parts = text.parts(form_feed)
  scans.size == parts.size - Int(parts[parts.size - 1].parts('\n').all(has_no_writing))
    and every at, lines in scans { are_lines_of(parts[at].parts('\n'), lines) }
}

// These are all of a scan's lines, once each and in order, apart from the blank ones at its ends.
spec fn are_lines_of(whole: [List<u8>], lines: [Text]) -> Bool {
  first = whole.find_where(line => not has_no_writing(line)) else return lines.is_empty()
  end = first + lines.size
  first < end <= whole.size
    and (every at, line in lines { line.bytes == whole[first + at] })
    and not has_no_writing(whole[end - 1])
    and whole[end..].all(has_no_writing)
}

spec fn has_no_writing(line: [u8]) -> Bool {
  every sign in utf8_chars(line) { is_blank_char(sign) }
}

fn split_scans(text: Str) -> List<List<Text>> {
  claim are_scans_of(text, result)

  var scans = text.split(form_feed).list().map(lines_of)
  if scans[scans.size - 1].is_empty() { _ = scans.pop() }
  scans
}

fn lines_of(scan: Str) -> List<Text> {
  claim are_lines_of(scan.parts('\n'), result)

  lines = scan.split('\n').list()
  first = lines.find_where(line => not line.is_blank()) else return []
  last = lines.find_last_where(line => not line.is_blank()) else first
  lines[first..last + 1].map(line => Text(line))
}

// Fails with the first reason why these can't be a box.
pub fn check_scans(scans: [List<Text>]) {
  claim succeeds
    == (scans.any(lines => not lines.is_empty())
      and scans.size <= 300
      and scans.all(lines => lines.size <= 100 and not lines.any(line => is_too_long(line))))

  if scans.all(lines => lines.is_empty()) { fail Refusal.no_writing }
  if scans.size > max_scans { fail Refusal.too_many_scans(scans.size) }
  for scan, lines in scans {
    if lines.size > max_lines { fail Refusal.too_many_lines(scan, lines.size) }
    if lines.any(line => is_too_long(line)) { fail Refusal.line_too_long(scan) }
  }
}

// A letter and its accents are one character, however they're encoded.
fn is_too_long(line: Str) -> Bool {
  line.char_count() > max_characters and unicode.grapheme_count(line) > max_characters
}
