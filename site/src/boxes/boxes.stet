// The boxes that are built in. Saved work refers to their scans by position, so a script that
// has been published shouldn't have its scans reordered.
import ../paper/scan { Scan }
import ../paper/typist { type_up }
import ./scanned_box { Records, ScannedBox }

pub table BoxName | code: Str | subject: Str {
  flood           | "Box 14"  | "The flood at Pump House 3, 1987"
  pipeline        | "Box 9"   | "The Orlec pipeline, 1979"
}

// A box that was brought in is known by its id on the shelf.
pub type BoxId = built_in(BoxName) | brought(Text)

const flood_script: Str = embed "flood.txt"
const pipeline_script: Str = embed "pipeline.txt"
const flood_scans = type_up(flood_script)
const pipeline_scans = type_up(pipeline_script)

fn BoxName.scans(self) -> [Scan] {
  match self {
    :flood => flood_scans
    :pipeline => pipeline_scans
  }
}

// The first box comes with its first letter and that letter's annexes marked, as an example.
pub fn BoxName.open(self) -> ScannedBox {
  example_size = if self is :flood { 4 } else { 0 }
  ScannedBox(@code, :made_up(Records { subject: @subject, example_size, scans: @scans() }))
}
