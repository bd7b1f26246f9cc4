import ./counters { read_counter }

// An empty text stands for a scan with no counter.
fn labels(run: [Str], filed: [Str] = []) -> List<Text> {
  counters = run.map(text => read_counter(text)) + filed.map(text => read_counter(text))
  find_absences(counters, run.size).map(absence => absence.label())
}

test "sheets can be absent from the start, the middle and the end" {
  expect labels(["2/7", "5/7", "6/7"])
    == ["Sheet 1 is absent", "Sheets 3–4 are absent", "Sheet 7 is absent"]
  expect labels(["999"]) == ["Sheets 1–998 are absent"]
}

test "nothing is absent from a document that's unnumbered, shuffled or has a repeat" {
  expect labels([]).is_empty() and labels(["", ""]).is_empty()
  expect labels(["3/3", "1/3", "2/3", "2/3"]).is_empty()
}

test "a scan with no counter stands for a sheet of the gap that it's in, and no other" {
  expect labels(["", "2", "3"]).is_empty()
  expect labels(["1/4", "", "4/4"]) == ["1 of sheets 2–3 is absent"]
  expect labels(["1/4", "3/4", ""]) == ["Sheet 2 is absent"]
}

test "a slip between two sheets doesn't hide a later one's absence" {
  expect labels(["1/4", "", "2/4", "4/4"]) == ["Sheet 3 is absent"]
}

test "filing a stray doesn't make the uncounted scan beside its place look absent" {
  expect labels(["1/5", "2/5", "", "5/5"], filed: ["3/5"]).is_empty()
}

type Fate = counted | uncounted | filed | lost

test "as many sheets are reported as were lost" (fates: [Fate; 7]) {
  var run = List<Counter?>(), filed = List<Counter?>()
  for index, fate in fates {
    counter = Counter { number: index + 1, total: 7 }
    match fate {
      :counted => run.push(counter)
      :uncounted => run.push(none)
      :filed => filed.push(counter)
      :lost => {}
    }
  }

  lost = if fates.has(:counted) or fates.has(:filed) {
    fates.count(fate => fate is :lost)
  } else {
    0
  }

  expect find_absences(run + filed, run.size).sum(absence => absence.count) == lost
}
