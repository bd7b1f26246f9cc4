import ../samples { mark_of }
import ./choice { Choice }
import ./division { divide }

type Scan = Int where 0 <= it < 6
type Step = rule(Scan, Ruling) | set_aside(Scan) | file_with(Scan, Scan)

fn work_after(steps: [Step]) -> Work {
  var work = Work(6)
  for step in steps {
    match step {
      :rule(scan, ruling) => work.rule(scan, ruling)
      :set_aside(scan) => work.place(scan, :unplaced)
      :file_with(scan, other) => work.place(scan, :filed_with(other))
    }
  }

  work
}

test "confirming a document moves nothing, and it then stays whatever is proposed" (
  steps: List<Step>,
  proposed: [Bool; 6],
  proposed_later: [Bool; 6],
) {
  before = work_after(steps)
  division = divide(before.decisions, proposed)
  for document in division.documents {
    var work = copy before
    work.confirm(document)
    expect divide(work.decisions, proposed) == division
    expect divide(work.decisions, proposed_later).documents.has(document)
  }
}

test "added scans leave a confirmed document as it is, and confirm no other" (
  steps: List<Step>,
  proposed: [Bool; 8],
) {
  before = work_after(steps)
  after = before.grown_to(8)
  documents = divide(after.decisions, proposed).documents
  for document in divide(before.decisions, proposed[..6]).documents {
    expect is_confirmed(after.decisions, document) == is_confirmed(before.decisions, document)
    if is_confirmed(before.decisions, document) { expect documents.has(document) }
  }
}

test "the gap before added scans is left to the marks, unless the last document is confirmed" {
  var work = Work(3)
  work.rule(1, :cut)
  expect work.grown_to(5).decisions[3..] == [Decision {}, Decision {}]
  work.rule(2, :joined)
  expect work.grown_to(5).decisions[3..] == [Decision { ruling: :cut }, Decision {}]
  expect work.grown_to(3) == work
}

test "boxing the same words twice leaves one mark, and keeps its correction" {
  var work = Work(1)
  work.add_mark(0, mark_of(:heading, "3 of 4"))
  expect work.add_mark(0, mark_of(:counter, "? of 4")) == 0
  expect work.marks[0] == [mark_of(:counter, "3 of 4")]
}

test "work is read back as it was saved" (steps: List<Step>) {
  work = work_after(steps)
  expect json.try_decode<Work>(json.encode(work)) == work
}

test "what was tied to a document stays with it when its first scan is set aside" {
  var work = Work(5)
  work.attach(0, :alone)
  work.place(2, :filed_with(0))
  work.attach(4, :under(0))
  work.take_out(Document { first: 0, scans: [0, 1, 2] }, 0, :unplaced)
  expect work.decisions[1].choice.attachment == :alone
  expect work.decisions[2].place == :filed_with(1)
    and work.decisions[4].choice.attachment == :under(1)
}

test "work that an earlier version saved still opens, with its choices" {
  saved = `{"marks":[[],[]],"notes":["",""],"decisions":[`
    + `{"ruling":"open","place":"in_run","filing":"as_proposed"},`
    + `{"ruling":"open","place":"in_run","filing":{"under":0},"is_handed_back":false}]}`
  work = json.decode<Work>(saved)
  expect work.decisions == [Decision {}, Decision { choice: Choice { attachment: :under(0) } }]
}

test "each state of a choice is saved in the words that it always was, and reads back" {
  var work = Work(5)
  for scan in 1..5 {
    work.attach(scan, if scan == 1 { :alone } else { :under(0) })
  }

  for scan in [3, 4] {
    work.take_out(Document { first: 2, scans: [2, 3, 4] }, scan, :unplaced)
  }

  work.drop_choice(3)
  work.attach(4, :as_proposed)

  saved = `{"marks":[[],[],[],[],[]],"decisions":[`
    + `{"ruling":"open","place":"in_run","filing":"as_proposed","is_handed_back":false},`
    + `{"ruling":"open","place":"in_run","filing":"alone","is_handed_back":false},`
    + `{"ruling":"open","place":"in_run","filing":{"under":0},"is_handed_back":false},`
    + `{"ruling":"open","place":"unplaced","filing":"as_proposed","is_handed_back":true,"only_from":3},`
    + `{"ruling":"open","place":"unplaced","filing":"as_proposed","is_handed_back":true}],`
    + `"notes":["","","","",""]}`
  expect json.encode(work) == saved and json.decode<Work>(saved) == work
}
