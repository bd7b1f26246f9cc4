// Ways of saying things that the page and the exported list share.
import time

const months: List<Text> = [
  "Jan", "Feb", "Mar", "Apr", "May", "Jun", "Jul", "Aug", "Sep", "Oct", "Nov", "Dec",
]

pub fn date_text(date: time.Date) -> Text { "{date.day} {months[date.month - 1]} {date.year}" }

expect time.Date.of(1987, 12, 4).map(date_text) == "4 Dec 1987"

// Numbers scans from 1, and shortens each run of them, as in "5–9, 17".
pub fn scan_ranges(scans: [Size]) -> Text {
  var ranges = List<Text>(), start = 0
  for at, scan in scans {
    if scans.get(at + 1) == scan + 1 { continue }
    ranges.push(if at == start { "{scan + 1}" } else { "{scans[start] + 1}–{scan + 1}" })
    start = at + 1
  }

  ranges.join(", ")
}

expect scan_ranges([0, 4, 5, 6, 16, 17]) == "1, 5–7, 17–18"
expect scan_ranges([]) == ""
