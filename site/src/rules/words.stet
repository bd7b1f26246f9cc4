// Divides a text into words. There are three ways, since a sign means something else to each kind
// of reader, and only words that were divided in the same way can be compared.
//
//     Use               for                                 which makes "Ref:hb/7(a)," into
//     tokens            a counter, a date or a label        ref  hb  7  a
//     plain_words       prose, and the name of a document   ref  hb/7(a
//     reference_words   a reference, or the search for one  REF  HB/7(A)
import unicode
import ./labels { is_number_label, label_word }

// This stands for a character that couldn't be made out. Nothing is read from text that has one,
// since "Page ? of 4" would otherwise pass for page 4.
pub const illegible = '?'

const brackets: List<(Char, Char)> = [('(', ')'), ('[', ']'), ('{', '}'), ('<', '>')]
const printers_signs = "“”„‘’‚«»‹›–—…".char_list()

// Every ASCII sign and every dash divides, and is dropped. What's left is put in lower case.
pub fn tokens(text: Str) -> List<Text> {
  spaced = with_hyphens(text).bytes.map(byte => {
    if is_word_byte(byte) { byte } else { ' ' }
  })

  unicode.lower(spaced.utf8_lossy()).words().list().map(word => Text(word))
}

// Spaces and colons divide. Each word is put in lower case, and loses the ASCII signs round it.
pub fn plain_words(text: Str) -> List<Text> {
  lower = unicode.lower(text).replace(":", " ")
  lower.words().list().map(trim_plain_word).filter(word => not word.is_empty())
}

// Only spaces divide, except that a label is a word of its own even if it runs into its number.
// Each word is put in capitals, and trimmed as a reference is.
pub fn reference_words(text: Str) -> List<Text> {
  var words = List<Text>()
  for written in unicode.upper(text).words() {
    word = trim_reference(written)
    (label, rest) = unicode.split_prefix_where(word, unicode.is_letter)
    if runs_into(label, rest) {
      words.push(label)
      words.push(trim_reference(rest))
    } else if not word.is_empty() {
      words.push(word)
    }
  }

  words
}

// "No.12", "No12" and "Ref:HB/7" begin with a label, but "NO/12" doesn't.
fn runs_into(label: Str, rest: Str) -> Bool {
  match rest.get(0) {
    some('.' | ':') => label_word(label) is not none
    some('0'..='9') => is_number_label(label)
    else => false
  }
}

// Takes off the ASCII signs round a word. Every bracket there goes, and curly quotes stay.
fn trim_plain_word(word: [u8]) -> Text {
  start = word.find_where(is_word_byte) else return ""
  end = word.find_last_where(is_word_byte) else start
  word[start..end + 1].utf8_lossy()
}

// Anything outside ASCII is taken to be part of a letter.
fn is_word_byte(byte: u8) -> Bool { byte is 'a'..='z' | 'A'..='Z' | '0'..='9' or byte >= 128 }

// Takes off the signs round a reference, curly quotes and dashes too. A bracket stays if its
// partner is inside, as in "3(a)".
pub fn trim_reference(text: Str) -> Text {
  signs = text.char_list()
  first = signs.find_where(sign => not is_punctuation(sign)) else return ""
  last = signs.find_last_where(sign => not is_punctuation(sign)) else first
  var start = first, end = last + 1
  for (opening, closing) in brackets {
    var open = List<Size>()
    for at, sign in signs {
      if sign == opening { open.push(at) }
      if sign == closing and open.pop() is some(partner) {
        if first <= partner <= last { end = max(end, at + 1) }
        if first <= at <= last { start = min(start, partner) }
      }
    }
  }

  Text.from_chars(signs[start..end])
}

fn is_punctuation(sign: Char) -> Bool {
  (sign < '\u{80}' and not unicode.is_letter(sign) and not sign.is_digit())
    or printers_signs.has(sign)
}

pub fn with_hyphens(text: Str) -> Text { text.replace("–", "-").replace("—", "-") }

pub fn has_digit(text: Str) -> Bool { text.bytes.any(byte => byte.is_digit()) }

pub fn is_whole_number(text: [u8]) -> Bool {
  not text.is_empty() and text.all(byte => byte.is_digit())
}
