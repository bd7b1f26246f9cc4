// Moves a scan out of the run or back into it.
import ./decisions { Place }
import ./survey { survey_box }
import ./work { Work }

// `texts` has all that's written on each scan.
pub fn move_scan(edit work: Work, texts: [Text], scan: Size, place: Place) {
  home = survey_box(texts, work).entry_of(scan)?.document
  if home is some(document) and place is not :in_run {
    work.take_out(document, scan, place)
  } else {
    work.place(scan, place)
  }
}
