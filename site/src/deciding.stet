// The clerk's decisions about boundaries and documents, each as one step that can be undone.
import ./rules/decisions { Filing, Place, Ruling }
import ./rules/division { Document }
import ./state

pub fn rule(scan: Size, ruling: Ruling) { state.change(work => work.rule(scan, ruling)) }

pub fn confirm(document: Document) { state.change(work => work.confirm(document)) }

pub fn confirm_all() {
  documents = state.survey.division.documents
  state.change(work => {
    for document in documents { work.confirm(document) }
  })
}

pub fn reopen(document: Document) { state.change(work => work.reopen(document)) }

pub fn place(scan: Size, wanted: Place) {
  home = state.survey.entry_of(scan)?.document
  state.change(work => {
    if home is some(document) and wanted is not :in_run {
      work.take_out(document, scan, wanted)
    } else {
      work.place(scan, wanted)
    }
  })
}

pub fn file(document: Document, filing: Filing) {
  state.change(work => work.file(document.first, filing))
}

pub fn write_note(scan: Size, note: Str) {
  state.change(work => work.write_note(scan, note), field: "note {scan}")
}
