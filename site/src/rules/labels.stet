// The labels that a typist puts before a reference or a mention, such as "Our ref:", "No." and
// "Enc.". Each function takes one word without its punctuation, in capitals or not.

// A case's name is its spelling.
pub type LabelWord = our | your | file | ref | reference | no | enc | encl

pub fn label_word(word: Str) -> LabelWord? {
  LabelWord.all.first_where(it => word.equals_no_case_ascii(it.name))
}

pub fn is_number_label(word: Str) -> Bool { word.equals_no_case_ascii(LabelWord.no.name) }

pub fn is_mention_label(word: Str) -> Bool { label_word(word) is some(:enc | :encl) }

// These come off the front of a reference.
pub fn is_reference_label(word: Str) -> Bool {
  label_word(word) is some(:our | :your | :file | :ref | :reference | :no)
}

// Of those, only these are taken as a sign that a piece is a reference.
pub fn shows_reference(word: Str) -> Bool { label_word(word) is some(:ref | :no) }

test label_word {
  "Ref"    => :ref
  "ENCL"   => :encl
  "no"     => :no
  "refund" => none
  "No."    => none
}
