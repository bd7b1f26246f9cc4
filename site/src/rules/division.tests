import ./decisions { rule }

fn undecided(size: Size) -> List<Decision> { List.filled(size, Decision {}) }

fn groups(decisions: [Decision], proposed: [Bool]) -> List<List<Size>> {
  divide(decisions, proposed).documents.map(document => document.scans)
}

test "open gaps follow the proposals, and the first scan always begins a document" {
  expect groups(undecided(4), [false, false, true, false]) == [[0, 1], [2, 3]]
  expect groups(undecided(0), []).is_empty()
}

test "a ruling wins over any proposal" (proposed: [Bool; 3]) {
  var decisions = undecided(3)
  rule(edit decisions, 1, :joined)
  rule(edit decisions, 2, :cut)
  expect groups(decisions, proposed) == [[0, 1], [2]]
}

test "a boundary outlasts the scan that it stood before, until it's ruled on again" {
  var decisions = undecided(3)
  rule(edit decisions, 1, :cut)
  decisions[1].place = :unplaced
  expect groups(decisions, [false; 3]) == [[0], [2]]
  expect divide(decisions, [false; 3]).unplaced == [1]

  rule(edit decisions, 2, :joined)
  expect groups(decisions, [true; 3]) == [[0, 2]]
  rule(edit decisions, 2, :open)
  expect groups(decisions, [true; 3]) == [[0], [2]]
}

test "a filed scan follows the one that it's filed with, but not out of the run" {
  var decisions = undecided(4)
  decisions[2].place = :filed_with(0)
  expect groups(decisions, [true, true, true, false]) == [[0, 2], [1, 3]]

  decisions[0].place = :unplaced
  expect groups(decisions, [false; 4]) == [[2], [1, 3]]
  expect divide(decisions, [false; 4]).unplaced == [0]

  decisions[0].place = :filed_with(1)
  expect groups(decisions, [false; 4]) == [[2], [0, 1, 3]]
}

test "a scan that's filed with one that isn't in the box stands alone" {
  var decisions = undecided(3)
  decisions[1].place = :filed_with(each(-1, 3))
  expect groups(decisions, [false; 3]) == [[0, 2], [1]]
}
