// The clerk's decisions about boundaries and documents, each as one step that can be undone.
import ./editing
import ./rules/choice { Attachment }
import ./rules/choosing { choose_attachment }
import ./rules/decisions { Place, Ruling }
import ./rules/division { Document }
import ./rules/moving { move_scan }
import ./state

pub fn rule(scan: Size, ruling: Ruling) { editing.change(work => work.rule(scan, ruling)) }

pub fn confirm(document: Document) { editing.change(work => work.confirm(document)) }

pub fn confirm_all() {
  documents = state.survey.division.documents
  editing.change(work => {
    for document in documents { work.confirm(document) }
  })
}

pub fn reopen(document: Document) { editing.change(work => work.reopen(document)) }

pub fn place(scan: Size, wanted: Place) {
  texts = state.box.texts
  editing.change(work => move_scan(edit work, texts, scan, wanted))
}

pub fn attach(document: Document, attachment: Attachment) {
  texts = state.box.texts
  editing.change(work => choose_attachment(edit work, texts, document, attachment))
}

pub fn apply_choice(document: Document, scan: Size) {
  editing.change(work => work.apply_choice(document.first, scan))
}

pub fn drop_choice(scan: Size) { editing.change(work => work.drop_choice(scan)) }

pub fn write_note(scan: Size, note: Str) {
  editing.change(work => work.write_note(scan, note), field: "note {scan}")
}
