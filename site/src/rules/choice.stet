// The clerk's choice of where a document is attached. It's kept on the document's first scan, and
// handover.stet passes it on when that scan leaves the run or returns.

// `under` names a scan of the other document, so that the choice outlasts a change in how that one
// is divided.
pub type Attachment = as_proposed | alone | under(Int)

// `Choice {}` is a choice that was never made, or has been forgotten.
pub data Choice {
  attachment: Attachment = :as_proposed,
  // She has left it to the marks again. That's a choice too, and is passed on as any other is, so
  // that a first scan which was away doesn't bring the old one back.
  is_handed_back: Bool = false,
  // The choice is only for the part of a document from this scan on, so an earlier scan that
  // returns to the run doesn't take it over.
  only_from: Int? = none,
}

pub fn Choice.is_made(self) -> Bool { @attachment is not :as_proposed or @is_handed_back }

// What she picks from the menu is for the whole document, whatever the last choice was for.
pub fn Choice.replaced_by(self, attachment: Attachment) -> Choice {
  Choice { attachment, is_handed_back: attachment is :as_proposed and @is_made() }
}

// Dropping a choice hands back only as much of the document as it was for.
pub fn Choice.dropped(self) -> Choice { Choice { is_handed_back: true, only_from: @only_from } }
