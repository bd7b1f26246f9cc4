// Makes a choice of attachment for a whole document.
import ./choice { Attachment }
import ./division { Document }
import ./survey { survey_box }
import ./work { Work }

// This answers the choices in the document that had lapsed, and replaces those that would lapse
// because of it. `texts` has all that's written on each scan.
pub fn choose_attachment(
  edit work: Work,
  texts: [Text],
  document: Document,
  attachment: Attachment,
) {
  drop_lapsed_inside(edit work, texts, document)
  work.attach(document.first, attachment)
  drop_lapsed_inside(edit work, texts, document)
}

fn drop_lapsed_inside(edit work: Work, texts: [Text], document: Document) {
  entries = survey_box(texts, work).entries.filter(entry => entry.document == document)
  for finding in entries.flat_map(entry => entry.findings) {
    if finding is :lapsed(lapse) and lapse.scan != document.first { work.drop_choice(lapse.scan) }
  }
}
