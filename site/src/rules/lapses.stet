// Finds the clerk's choices of attachment that no longer hold. Nothing can tell whether she would
// still want one, so it's pointed out for her to answer.
import ./choice { Attachment }
import ./decisions { Decision, is_in_run }
import ./division { Document, document_named_by }
import ./wording { number_text }

// Where she put the scan's document, as that place is known now.
pub type Chosen = alone | document(number: List<Int>, is_earlier: Bool) | unplaced(scan: Int)

pub data Lapse { scan: Size, chosen: Chosen }

pub fn Lapse.label(self) -> Text {
  done = match @chosen {
    :alone => "set on its own by hand"
    :document(number, _) => "attached by hand to document {number_text(number)}"
    :unplaced(other) => "attached by hand to scan {other + 1}"
  }

  "Scan {@scan + 1} was {done}, and that no longer holds"
}

// An attachment has to come after what it's attached to.
pub fn Lapse.can_apply(self) -> Bool { @chosen is :alone | :document(_, true) }

// The lapsed choices of the document at `index`.
pub fn find_lapses(
  decisions: [Decision],
  documents: [Document],
  numbers: [List<Int>],
  index: Size,
  parent: Size?,
) -> List<Lapse> {
  claim every scan in documents[index].scans {
    if is_in_run(decisions, scan) {
      is_in_effect(decisions[scan].choice.attachment, documents, index, parent)
        or result.any(lapse => lapse.scan == scan)
    }
  }

  var lapses = List<Lapse>()
  for scan in documents[index].scans {
    if not is_in_run(decisions, scan) { continue }
    chosen: Chosen = match decisions[scan].choice.attachment {
      :as_proposed => continue
      :alone => if parent is none { continue } else { :alone }
      :under(other) => match document_named_by(documents, other) {
        some(named) if named == index or named == parent => continue
        some(named) => :document(numbers[named], named < index)
        none => :unplaced(other)
      }
    }

    lapses.push(Lapse { scan, chosen })
  }

  lapses
}

// The document at `index` is where she chose, or has become one with what she attached it to.
pub spec fn is_in_effect(
  attachment: Attachment,
  documents: [Document],
  index: Size,
  parent: Size?,
) -> Bool {
  match attachment {
    :as_proposed => true
    :alone => parent is none
    :under(scan) => any at, other in documents {
      (at == index or parent == at) and (other.first == scan or other.scans.any(it => it == scan))
    }
  }
}
