// Ways of saying things that the page and the exported list share.
import time

const months: List<Text> = [
  "Jan", "Feb", "Mar", "Apr", "May", "Jun", "Jul", "Aug", "Sep", "Oct", "Nov", "Dec",
]

pub fn date_text(date: time.Date) -> Text { "{date.day} {months[date.month - 1]} {date.year}" }

expect time.Date.of(1987, 12, 4).map(date_text) == "4 Dec 1987"

pub fn number_text(number: [Int]) -> Text { number.map(part => "{part}").join(".") }

// Numbers scans from 1, and shortens each run of them, as in "5–9, 17".
pub fn scan_ranges(scans: [Size]) -> Text {
  claim scans_named(result) == scans.map(scan => Int(scan))

  var text = "", start = 0
  for at, scan in scans {
    invariant 0 <= start <= at and (at < scans.size or start == at)
    invariant scans_named(text) == scans[..start].map(it => Int(it))
    invariant every later in start..min(at + 1, scans.size) {
      scans[later] == scans[start] + later - start
    }

    if scans.get(at + 1) == scan + 1 { continue }
    add_range(edit text, scans[start], scan)
    start = at + 1
  }

  text
}

fn add_range(edit text: Text, first: Size, last: Size) {
  proved require first <= last
  claim scans_named(text) == scans_named(old text) + range_list(first, last + 1)

  range = if first == last { "{last + 1}" } else { "{first + 1}–{last + 1}" }
  prove range_named(range) == range_list(first, last + 1)
    and range_named(" " + range) == range_named(range)
  prove not range.bytes.has(',')
  proof parts_join(text, ',', " " + range)
  text.add(if text.is_empty() { range } else { ", {range}" })
}

// The scans that someone who reads "5–9, 17" takes it to name, by their positions.
pub spec fn scans_named(text: [u8]) -> [Int] {
  if text.size == 0 { [] } else { text.parts(',').flat_map(range_named) }
}

spec fn range_named(part: [u8]) -> [Int] {
  range = if part.starts_with(" ") { part[1..] } else { part }
  (from, to) = range.cut_bytes("–")
  first = parsed_int(from) else return []
  last = parsed_int(to else from) else return []
  range_list(first - 1, last)
}

expect scan_ranges([0, 4, 5, 6, 16, 17]) == "1, 5–7, 17–18"
expect scan_ranges([]) == ""
