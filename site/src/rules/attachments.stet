// Works out which documents belong under others, by matching what one mentions with what another
// is called. Documents are known here by their position in the box.
import ./decisions { Filing }
import ./reading { plain_words }

// What matters about a document for this. `filing` is the clerk's choice.
pub data Label {
  first: Size = 0,
  scans: List<Size> = [],
  heading: Text? = none,
  reference: Text? = none,
  mentions: List<Text> = [],
  filing: Filing = :as_proposed,
}

const attachment_words: List<Text> = ["annex", "appendix", "attachment", "enclosure", "schedule"]

// The document that each one is attached to.
pub fn find_parents(labels: [Label]) -> List<Size?> {
  claim result.size == labels.size and point_back(result)
  claim every index, label in labels {
    if label.filing is :alone { result[index] is none }
  }

  var parents = List<Size?>()
  for index in 0..labels.size {
    parents.push(parent_of(labels[..index], parents, labels[index]))
  }

  parents
}

// An attachment comes after what it's attached to, so no document can end up under itself.
pub spec fn point_back(parents: [Size?]) -> Bool {
  every index, parent in parents {
    if parent is some(it) { it < index }
  }
}

fn parent_of(earlier: [Label], parents: [Size?], label: Label) -> Size? {
  claim if result is some(parent) { parent < earlier.size and label.filing is not :alone }

  match label.filing {
    :alone => none
    :under(scan) => earlier.find_where(other => other.first == scan)
      else earlier.find_where(other => other.scans.any(it => it == scan))
    :as_proposed => propose_parent(earlier, parents, label)
  }
}

// A reference names one document wherever it lies. A name such as "Annex A" is used by many, so it
// only counts straight after the document that mentions it, or after that one's other attachments.
fn propose_parent(earlier: [Label], parents: [Size?], label: Label) -> Size? {
  claim if result is some(parent) { parent < earlier.size }

  var open = if earlier.is_empty() { none } else { Size.of(earlier.size - 1) }
  for index in reverse 0..earlier.size {
    mentions = earlier[index].mentions
    if mentions.any(mention => cites(mention, label)) { return index }
    if open == index {
      if mentions.any(mention => names(mention, label)) { return index }
      open = parents[index]
    }
  }

  none
}

// Whether a document is the one that a mention speaks of.
pub fn answers(label: Label, mention: Str) -> Bool {
  cites(mention, label) or names(mention, label)
}

fn cites(mention: Str, label: Label) -> Bool {
  has_phrase(plain_words(mention), plain_words(label.reference else return false))
}

// "Annex A" is matched by those two words alone, and any other heading has to be mentioned whole.
fn names(mention: Str, label: Label) -> Bool {
  heading = plain_words(label.heading else return false)
  is_lettered = heading.size > 2 and attachment_words.has(heading[0]) and heading[1] != "of"
  has_phrase(plain_words(mention), if is_lettered { heading[..2] } else { heading[..] })
}

fn has_phrase(words: [Text], phrase: [Text]) -> Bool {
  if phrase.is_empty() { return false }
  for at in 0..=words.size - phrase.size {
    if words[at..at + phrase.size] == phrase { return true }
  }

  false
}

// Numbers the documents as a contents list does: [2, 1] is the first attachment of the second.
pub fn number_documents(parents: [Size?]) -> List<List<Int>> {
  claim result.size == parents.size

  var numbers = List<List<Int>>()
  for index, parent in parents {
    var number: List<Int> = if parent is some(it) { numbers[it] } else { [] }
    number.push(parents[..index].count(other => other == parent) + 1)
    numbers.push(number)
  }

  numbers
}
