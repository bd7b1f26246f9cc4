// The boxes that a clerk has drawn, and what they say about each scan. Nothing here can reach her
// decisions, so no change to a mark can alter one.
import json { Json }
import time
import ./counters { Counter, read_counter }
import ./dates { read_date }
import ./references { read_reference }

pub table Kind | label: Str {
  heading      | "Heading"
  reference    | "Reference"
  date         | "Date"
  counter      | "Counter"
  seal         | "Seal"
  mention      | "Attachment"
}

// A position on a scan, from its top left corner.
pub type Coordinate = Int where 0 <= it <= 1000

pub data Area { left: Coordinate, top: Coordinate, right: Coordinate, bottom: Coordinate }

// `text` starts as what was read inside the area, and the clerk may correct it.
pub data Mark { kind: Kind, area: Area, text: Text }
pub Mark is Json

pub fn Area.width(self) -> Int { @right - @left }
pub fn Area.height(self) -> Int { @bottom - @top }

pub fn Area.overlaps(self, other: Area) -> Bool {
  @left < other.right and other.left < @right and @top < other.bottom and other.top < @bottom
}

pub fn Mark.is_readable(self) -> Bool {
  match @kind {
    :reference => read_reference(@text) is not none
    :date => read_date(@text) is not none
    :counter => read_counter(@text) is not none
    :heading | :mention => not @text.is_blank()
    :seal => true
  }
}

// A scan can have several seals and mentions. Of any other kind, the last readable mark counts.
pub fn is_used(marks: [Mark], index: Size) -> Bool {
  require index < marks.size

  mark = marks[index]
  is_superseded = marks[index + 1..].any(later => later.kind == mark.kind and later.is_readable())
  mark.is_readable() and (mark.kind is :seal | :mention or not is_superseded)
}

// What's known about one scan. `text` is all that's written on it, whether it's marked or not.
pub data Facts {
  text: Text = "",
  heading: Text? = none,
  reference: Text? = none,
  date: time.Date? = none,
  counter: Counter? = none,
  seals: List<Text> = [],
  mentions: List<Text> = [],
}

// A scan with nothing written or stamped on it is the back of a sheet, or a slip between two.
pub fn Facts.may_be_sheet(self) -> Bool { @counter is not none or not @text.is_empty() }

// Duplicates and absent sheets go by the counter and the reference, so neither is ever made up.
// Each was read from a mark of its kind.
pub spec fn are_from(marks: [Mark], facts: Facts) -> Bool {
  (facts.counter is none or any mark in marks {
    mark.kind is :counter and read_counter(mark.text) == facts.counter
  })
    and (facts.reference is none or any mark in marks {
      mark.kind is :reference and read_reference(mark.text) == facts.reference
    })
}

pub fn facts_of(text: Str, marks: [Mark]) -> Facts {
  claim result.text == text and are_from(marks, result)

  var facts = Facts { text }
  for index, mark in marks {
    if not is_used(marks, index) { continue }
    match mark.kind {
      :heading => facts.heading = mark.text.trim()
      :reference => facts.reference = read_reference(mark.text)
      :date => facts.date = read_date(mark.text)
      :counter => facts.counter = read_counter(mark.text)
      :seal => facts.seals.push(mark.text.trim())
      :mention => facts.mentions.push(mark.text.trim())
    }
  }

  facts
}
