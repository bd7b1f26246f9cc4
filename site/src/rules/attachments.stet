// Works out which documents belong under others, from the clerk's choices and from what each
// mentions. Documents are known here by their position in the box.
import ./choice { Attachment }
import ./decisions { Decision }
import ./division { Document, document_named_by }
import ./mentions { marked_words, matches_by_name, matches_by_reference, references_agree }
import ./summary { Summary }

// The document that each one is attached to. `summaries` has one for each document.
pub fn find_parents(
  documents: [Document],
  summaries: [Summary],
  decisions: [Decision],
) -> List<Size?> {
  require summaries.size == documents.size
  claim result.size == documents.size and point_back(result)
  claim every index, document in documents {
    document.first < decisions.size
      and follows_choice(
        documents[..index],
        decisions[document.first].choice.attachment,
        result[index],
      )
  }

  // The marks only put a document under one that has a mention which may be of it.
  claim every index, document in documents {
    if decisions[document.first].choice.attachment is :as_proposed
        and result[index] is some(parent) {
      summaries[parent].mentions.any(mention => references_agree(mention, summaries[index]))
    }
  }

  var parents = List<Size?>()
  for index, document in documents {
    parents.push(match decisions[document.first].choice.attachment {
      :alone => none
      :under(scan) => document_named_by(documents[..index], scan)
      :as_proposed => propose_parent(summaries[..index], parents, summaries[index])
    })
  }

  parents
}

// An attachment comes after what it's attached to, so no document can end up under itself.
pub spec fn point_back(parents: [Size?]) -> Bool {
  every index, parent in parents {
    if parent is some(it) { it < index }
  }
}

// The clerk's choice comes before the marks. She names the other document by the scan where it
// begins, and if no document begins there any longer, it's the one that has that scan.
pub spec fn follows_choice(earlier: [Document], attachment: Attachment, parent: Size?) -> Bool {
  match attachment {
    :as_proposed => true
    :alone => parent is none
    :under(scan) => if earlier.any(other => other.first == scan) {
      parent is some(it) and it < earlier.size and earlier[it].first == scan
    } else if parent is some(it) {
      it < earlier.size and earlier[it].scans.any(held => held == scan)
    } else {
      not earlier.any(other => other.scans.any(held => held == scan))
    }
  }
}

// A reference names one document wherever it lies. A name such as "Annex A" is used by many, so it
// only counts straight after the document that mentions it, or after that one's other attachments.
fn propose_parent(earlier: [Summary], parents: [Size?], summary: Summary) -> Size? {
  claim if result is some(parent) { parent < earlier.size }

  marked = marked_words(summary)
  var open = if earlier.is_empty() { none } else { Size.of(earlier.size - 1) }
  for index in reverse 0..earlier.size {
    mentions = earlier[index].mentions
    if mentions.any(mention => matches_by_reference(mention, summary, marked)) { return index }
    if open == index {
      if mentions.any(mention => matches_by_name(mention, summary)) { return index }
      open = parents[index]
    }
  }

  none
}

// Numbers the documents as a contents list does: [2, 1] is the first attachment of the second.
pub fn number_documents(parents: [Size?]) -> List<List<Int>> {
  proved require point_back(parents)
  claim are_numbers_for(parents, result)

  var numbers = List<List<Int>>()
  for index, parent in parents {
    var number: List<Int> = if parent is some(it) { numbers[it] } else { [] }
    number.push(parents[..index].count(other => other == parent) + 1)
    numbers.push(number)
  }

  numbers
}

// A document's number is its parent's, followed by its position among that one's attachments.
pub spec fn are_numbers_for(parents: [Size?], numbers: [List<Int>]) -> Bool {
  point_back(parents) and numbers.size == parents.size and every index, parent in parents {
    under = if parent is some(it) { numbers[it][..] } else { [] }
    numbers[index] == under + [parents[..index].count(other => other == parent) + 1]
  }
}

// A number on the list never stands for two documents.
pub proof fn numbers_differ(parents: [Size?], numbers: [List<Int>], earlier: Size, later: Size) {
  require are_numbers_for(parents, numbers) and earlier < later < parents.size
  claim numbers[earlier] != numbers[later]
  decreases later

  // Two documents under one parent differ in their last part, and any others in their parents'.
  if parents[earlier] == parents[later] {
    count_join(parents[..earlier], parents[earlier..later], other => other == parents[later])
  } else if parents[earlier] is some(one) and parents[later] is some(other) {
    numbers_differ(parents, numbers, min(one, other), max(one, other))
  }
}
