import ./reading { read_counter }

// An empty text stands for a scan with no counter.
fn labels(counters: [Str]) -> List<Text> {
  find_absences(counters.map(text => read_counter(text))).map(absence => absence.label())
}

test "sheets can be absent from the start, the middle and the end" {
  expect labels(["2/7", "5/7", "6/7"])
    == ["Sheet 1 is absent", "Sheets 3–4 are absent", "Sheet 7 is absent"]
  expect labels(["999"]) == ["Sheets 1–998 are absent"]
}

test "nothing is absent from a document that's unnumbered, shuffled or has a repeat" {
  expect labels([]).is_empty() and labels(["", ""]).is_empty()
  expect labels(["3/3", "1/3", "2/3", "2/3"]).is_empty()
}

test "a scan with no counter stands for a sheet of the gap that it's in, and no other" {
  expect labels(["", "2", "3"]).is_empty()
  expect labels(["1/4", "", "4/4"]) == ["1 of sheets 2–3 is absent"]
  expect labels(["1/4", "3/4", ""]) == ["Sheet 2 is absent"]
}

type Fate = counted | uncounted | lost

test "as many sheets are reported as were lost" (fates: [Fate; 7]) {
  var counters = List<Counter?>()
  for index, fate in fates {
    if fate is :counted { counters.push(Counter { number: index + 1, total: 7 }) }
    if fate is :uncounted { counters.push(none) }
  }

  lost = if fates.has(:counted) { fates.count(fate => fate is :lost) } else { 0 }
  expect find_absences(counters).sum(absence => absence.count) == lost
}
