// The clerk's decisions about boundaries and documents, each as one step that can be undone.
import ./rules/decisions { Ruling }
import ./rules/division { Document }
import ./state

pub fn rule(scan: Size, ruling: Ruling) { state.change(work => work.rule(scan, ruling)) }

pub fn confirm(document: Document) { state.change(work => work.confirm(document)) }

pub fn gaps_to_reopen(document: Document) -> List<Size> {
  state.survey.reopening(state.work.decisions, document)
}

pub fn reopen(document: Document) {
  gaps = gaps_to_reopen(document)
  state.change(work => {
    for scan in gaps { work.rule(scan, :open) }
  })
}
