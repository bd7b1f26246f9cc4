// Tells a sheet that was scanned twice from one that only has the same number.
import ./marks { Facts }

// The first way in which two scans fail to be duplicates, or else that they are.
pub type Likeness = other_counter | no_reference | other_reference | other_text | duplicate

pub fn compare(a: Facts, b: Facts) -> Likeness {
  claim (result is :duplicate) == are_duplicates(a, b)

  if a.counter is none or a.counter != b.counter { return :other_counter }
  if a.reference is none or b.reference is none { return :no_reference }
  if a.reference != b.reference { return :other_reference }
  if a.text != b.text { :other_text } else { :duplicate }
}

// The brief's rule. What hasn't been marked doesn't match anything.
pub spec fn are_duplicates(a: Facts, b: Facts) -> Bool {
  a.counter is some(counter)
    and b.counter == counter
    and a.reference is some(reference)
    and b.reference == reference
    and a.text == b.text
}

// The earliest scan of the box that this one duplicates.
pub fn original_of(facts: [Facts], scan: Size) -> Size? {
  require scan < facts.size
  claim if result is some(original) {
    original < scan and are_duplicates(facts[original], facts[scan])
  }

  // No sheet is lost by passing over duplicates, since the original is never called one itself.
  claim every earlier in 0..(result else scan) { not are_duplicates(facts[earlier], facts[scan]) }

  facts[..scan].find_where(earlier => compare(earlier, facts[scan]) is :duplicate)
}

// The earliest scan of a document that has this one's sheet number, if this isn't a duplicate of
// any scan there.
pub fn lookalike_of(facts: [Facts], document: [Size], scan: Size) -> Size? {
  number = try facts[scan].counter?.number
  rivals = document.filter(other => other < scan and facts[other].counter?.number == number)
  if rivals.any(other => compare(facts[other], facts[scan]) is :duplicate) { return none }
  rivals.first()
}
