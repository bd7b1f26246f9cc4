// The boxes that have been scanned. Saved work refers to their scans by position, so a script that
// has been published shouldn't have its scans reordered.
import ../paper/boxing { mark_seal }
import ../paper/scan { Scan }
import ../paper/typed_marks { find_typed_marks }
import ../paper/typist { type_up }
import ../rules/work { Work }

pub table BoxName | code: Str | subject: Str {
  flood           | "Box 14"  | "The flood at Pump House 3, 1987"
  pipeline        | "Box 9"   | "The Orlec pipeline, 1979"
}

const flood_script: Str = embed "flood.txt"
const pipeline_script: Str = embed "pipeline.txt"
const flood_scans = type_up(flood_script)
const pipeline_scans = type_up(pipeline_script)

pub fn BoxName.scans(self) -> [Scan] {
  match self {
    :flood => flood_scans
    :pipeline => pipeline_scans
  }
}

pub fn BoxName.texts(self) -> List<Text> { @scans().map(scan => scan.text()) }

// The first box comes with its first letter and that letter's annexes marked, as an example.
pub fn BoxName.example_size(self) -> Size {
  if self is :flood { 4 } else { 0 }
}

pub fn BoxName.starting_work(self) -> Work {
  var work = Work(@scans().size)
  for index, scan in @scans()[..@example_size()] {
    for mark in find_typed_marks(scan, []) { work.add_mark(index, mark) }
    for seal in scan.seals { work.add_mark(index, mark_seal(seal, none)) }
  }

  work
}
