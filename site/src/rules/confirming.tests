import ./decisions { Ruling, rule }
import ./division { divide }

// A row of scans and gaps. "o" is a scan in the run and "x" one that's set aside. Between them, "|"
// is a cut, "=" a join and " " an open gap.
fn parse(picture: Str) -> List<Decision> {
  "|{picture}".bytes.chunks(2).map(pair => Decision {
    ruling: match pair[0] {
      '|' => :cut
      '=' => :joined
      else => :open
    },
    place: if pair[1] == 'x' { :unplaced } else { :in_run },
  })
}

// The document that has this scan, if the marks propose no boundary.
fn document_of(decisions: [Decision], scan: Size) -> Document {
  documents = divide(decisions, List.filled(decisions.size, false)).documents
  documents.first_where(document => document.scans.has(scan)) else panic("it's in the run")
}

fn shows_confirmed(picture: Str, scan: Size) -> Bool {
  decisions = parse(picture)
  is_confirmed(decisions, document_of(decisions, scan))
}

test shows_confirmed {
  "o", 0       => true
  "o=o|o", 0   => true
  "o o|o", 0   => false
  "o|x=o=x", 2 => true
  // The marks would decide whether the scan that's set aside comes back into the document.
  "o=o x|o", 0 => false
  "o|x o=o", 2 => false
  "x o", 1     => false
}

test "confirming cuts right beside the document, and joins across a scan that has left it" {
  var decisions = parse("x o x o x|o")
  confirm(edit decisions, document_of(decisions, 1))
  expect decisions == parse("x|o=x=o|x|o")
}

test "reopening hands back every gap as far as the neighbors, unless one is confirmed" {
  (before, after) = each(
    ("x|x|o=o|x|x", "x x o o x x"),
    ("o o|o=o|x|o o", "o o o o x o o"),
    ("o=x|o=o|x|o", "o=x|o o|x|o"),
  )
  var decisions = parse(before)
  reopen(edit decisions, document_of(decisions, 2))
  expect decisions == parse(after)
}

test "a cut goes right before its scan, even if that's first in the run or follows a cut" {
  (before, after) = each(("x x o", "x x|o"), ("o|x o", "o|x|o"))
  var decisions = parse(before)
  rule(edit decisions, 2, :cut)
  expect decisions == parse(after)
}
