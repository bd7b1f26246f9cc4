// All that a clerk has done to one box. This is what's saved, and what Undo steps through.
import json { Json }
import ./choice { Attachment }
import ./confirmed { is_confirmed, is_settled }
import ./confirming { can_reopen, confirm, confirms, reopen, spares_others }
import ./decisions { Decision, Place, Ruling, is_in_run, previous_in_run, rule, ruling_before }
import ./division { Document, is_whole }
import ./handover { hand_over, take_back }
import ./marks { Mark }

// Each list has an entry for every scan.
pub type Work {
  pub readonly marks: List<List<Mark>>,
  pub readonly decisions: List<Decision>,
  pub readonly notes: List<Text>,
}
  claim @marks.size == @decisions.size and @notes.size == @decisions.size
  // Only the clerk's own ruling changes a ruling. This covers any method that's added later.
  claim every method except [rule, confirm, reopen] {
    rulings(@decisions) == rulings((old self).decisions)
  }
  // Likewise, only her own move takes a scan out of the run, or puts it back.
  claim every method except [place, take_out, put_back] {
    places(@decisions) == places((old self).decisions)
  }
  // And no mark, note or ruling changes a choice of attachment.
  claim every method except [attach, apply_choice, drop_choice, take_out, put_back] {
    attachments(@decisions) == attachments((old self).decisions)
  }

pub Work is Json

spec fn rulings(decisions: [Decision]) -> [Ruling] { decisions.map(decision => decision.ruling) }
spec fn places(decisions: [Decision]) -> [Place] { decisions.map(decision => decision.place) }

spec fn attachments(decisions: [Decision]) -> [Attachment] {
  decisions.map(decision => decision.choice.attachment)
}

pub fn Work.new(size: Size) -> Work {
  Work {
    marks: List.filled(size, List<Mark>()),
    decisions: List.filled(size, Decision {}),
    notes: List.filled(size, ""),
  }
}

pub fn Work.size(self) -> Size { @decisions.size }

// The same work, once the box has had scans added. The end of the box was the boundary of a
// confirmed last document, so a cut takes its place.
pub fn Work.grown_to(take self, size: Size) -> Work {
  require size >= @size()
  claim result.size() == size and result.extends(old self)
  claim every scan in 0..old @size() {
    is_settled(result.decisions, scan) == is_settled(old @decisions, scan)
  }

  var added = Work(size - @size())
  if 0 < @size() < size and is_settled(@decisions, @size() - 1) { added.decisions[0].ruling = :cut }
  Work {
    marks: @marks + added.marks,
    decisions: @decisions + added.decisions,
    notes: @notes + added.notes,
  }
}

// The earlier scans have just the work that they had. The rest are in the run with none, and no gap
// between two of them is ruled on.
pub spec fn Work.extends(self, earlier: Work) -> Bool {
  earlier.size() <= @size() and every scan in 0..@size() {
    if scan < earlier.size() {
      @marks[scan] == earlier.marks[scan]
        and @decisions[scan] == earlier.decisions[scan]
        and @notes[scan] == earlier.notes[scan]
    } else {
      @marks[scan].is_empty()
        and @notes[scan].is_empty()
        and (@decisions[scan] == Decision {}
          or (scan == earlier.size() and @decisions[scan] == Decision { ruling: :cut }))
    }
  }
}

// The scans on which two versions of the work on a box differ.
pub fn Work.differences(self, other: Work) -> List<Size> {
  require other.size() == @size()

  List.filled_by(@size(), scan => Size(scan)).filter(scan => {
    @marks[scan] != other.marks[scan]
      or @decisions[scan] != other.decisions[scan]
      or @notes[scan] != other.notes[scan]
  })
}

// Returns the mark's index. Boxing the same words again corrects the mark that's there.
pub fn Work.add_mark(edit self, scan: Size, mark: Mark) -> ignorable Size {
  claim @decisions == old @decisions

  if @marks[scan].find_where(other => other.area == mark.area) is some(index) {
    @marks[scan][index].kind = mark.kind
    return index
  }

  @marks[scan].push(mark)
  @marks[scan].size - 1
}

pub fn Work.replace_mark(edit self, scan: Size, index: Size, mark: Mark) {
  claim @decisions == old @decisions

  @marks[scan][index] = mark
}

pub fn Work.remove_mark(edit self, scan: Size, index: Size) {
  claim @decisions == old @decisions

  _ = @marks[scan].remove(index)
}

pub fn Work.write_note(edit self, scan: Size, note: Str) {
  claim @decisions == old @decisions

  @notes[scan] = note
}

pub fn Work.place(edit self, scan: Size, place: Place) {
  claim @decisions
    == (old @decisions).with_item_at(scan, Decision { ..old @decisions[scan], place })

  @decisions[scan].place = place
}

// Moves a scan out of its document. Strays and attachments are tied to a document by one of its
// scans in the run, so whatever was tied to this one passes to another that stays.
pub fn Work.take_out(edit self, document: Document, scan: Size, place: Place) {
  require document.scans.has(scan)

  spec stays_in_run = document.scans.any(it => it != scan and is_in_run(old @decisions, it))
  claim @decisions[scan].place == place

  // No other scan moves. What was filed with this one is left with the rest of the document.
  claim every other, was in old @decisions {
    now = @decisions[other].place
    other == scan
      or if was.place == :filed_with(scan) and is_in_run(old @decisions, scan) and stays_in_run {
        now is :filed_with(heir)
          and document.scans.has(heir)
          and heir != scan
          and is_in_run(@decisions, heir)
      } else {
        now == was.place
      }
  }

  // No other scan loses its choice, unless that was within the document, and this one's replaces
  // it.
  claim every other, was in old @decisions {
    now = @decisions[other].choice.attachment
    is_kept(was.choice.attachment, now, document)
      or (is_under_own_scan(was.choice.attachment, document)
        and now == old @decisions[scan].choice.attachment
        and now is not :as_proposed)
  }

  hand_over(edit @decisions, document, scan)
  @place(scan, place)
}

// Returns a scan to the run, where it will be in `document`. If it's the first there, it takes over
// the document's choice of attachment and all that's tied to it, which undoes `take_out`.
pub fn Work.put_back(edit self, document: Document, scan: Size) {
  require document.scans.has(scan)
  claim @decisions[scan].place is :in_run

  // No other scan moves. What was filed with the rest of the document may now be with this one.
  claim every other, was in old @decisions {
    other == scan
      or @decisions[other].place == was.place
      or (was.place is :filed_with(heir)
        and document.scans.has(heir)
        and @decisions[other].place == :filed_with(scan))
  }

  // No other scan loses its choice, unless this one takes it over.
  claim every other, was in old @decisions {
    other == scan
      or is_kept(was.choice.attachment, @decisions[other].choice.attachment, document)
      or (scan == document.first
        and document.scans.has(other)
        and @decisions[scan].choice.attachment == was.choice.attachment)
  }

  @place(scan, :in_run)
  take_back(edit @decisions, document, scan)
}

// A choice is as it was, or names another scan of the same document.
spec fn is_kept(was: Attachment, now: Attachment, document: Document) -> Bool {
  was is :as_proposed
    or now == was
    or (is_under_own_scan(was, document) and is_under_own_scan(now, document))
}

// The choice only attaches one part of the document to another.
spec fn is_under_own_scan(attachment: Attachment, document: Document) -> Bool {
  attachment is :under(scan) and document.scans.any(it => it == scan)
}

pub fn Work.attach(edit self, first: Size, attachment: Attachment) {
  @decisions[first].choice = @decisions[first].choice.replaced_by(attachment)
}

// Makes the choice on a scan the choice for the whole document that begins at `first`.
pub fn Work.apply_choice(edit self, first: Size, scan: Size) {
  claim @marks == old @marks
  claim every other, was in old @decisions {
    left = if other == scan { Attachment.as_proposed } else { was.choice.attachment }
    @decisions[other].choice.attachment
      == if other == first { old @decisions[scan].choice.attachment } else { left }
  }

  attachment = @decisions[scan].choice.attachment
  @drop_choice(scan)
  @attach(first, attachment)
}

pub fn Work.drop_choice(edit self, scan: Size) {
  claim @marks == old @marks
  claim every other, was in old @decisions {
    @decisions[other].choice.attachment
      == if other == scan { Attachment.as_proposed } else { was.choice.attachment }
  }

  @decisions[scan].choice = @decisions[scan].choice.dropped()
}

pub fn Work.rule(edit self, scan: Size, ruling: Ruling) {
  claim if previous_in_run(@decisions, scan) is not none {
    ruling_before(@decisions, scan) == ruling
  }

  rule(edit @decisions, scan, ruling)
}

pub fn Work.confirm(edit self, document: Document) {
  claim confirms(old @decisions, @decisions, document)
  claim spares_others(old @decisions, @decisions, document)

  confirm(edit @decisions, document)
}

pub fn Work.reopen(edit self, document: Document) {
  claim if is_whole(document, old @decisions) and can_reopen(old @decisions, document) {
    not is_confirmed(@decisions, document)
  }

  claim spares_others(old @decisions, @decisions, document)

  reopen(edit @decisions, document)
}
