// Moves a scan out of the run or back into it, given the document that it leaves or joins.
import ./decisions { Place, is_in_run }
import ./survey { survey_box }
import ./work { Work }

// `texts` has all that's written on each scan.
pub fn move_scan(edit work: Work, texts: [Text], scan: Size, place: Place) {
  if place is :in_run { return return_to_run(edit work, texts, scan) }
  match survey_box(texts, work).entry_of(scan)?.document {
    some(home) => work.take_out(home, scan, place)
    none => work.place(scan, place)
  }
}

// The marks may have a say in which document the scan joins, so it's put in the run to find out.
fn return_to_run(edit work: Work, texts: [Text], scan: Size) {
  if is_in_run(work.decisions, scan) { return }
  work.place(scan, :in_run)
  home = survey_box(texts, work).entry_of(scan)?.document
    else panic("every scan in the run is in a document")
  work.put_back(home, scan)
}
