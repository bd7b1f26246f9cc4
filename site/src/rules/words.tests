import ./counters { read_counter }
import ./dates { read_date }
import ./references { read_reference }

// The tokens, the plain words and the reference words, each with "|" between them.
fn divided(text: Str) -> (Text, Text, Text) {
  (tokens(text).join("|"), plain_words(text).join("|"), reference_words(text).join("|"))
}

test divided {
  "Ref:hb/7(a)," => ("ref|hb|7|a", "ref|hb/7(a", "REF|HB/7(A)")
  "HB:7 – No.12" => ("hb|7|no|12", "hb|7|–|no.12", "HB:7|NO|12")
  "“Řád”"        => ("“řád”", "“řád”", "ŘÁD")
  " (.) "        => ("", "", "")
}

test "any text can be read without a panic" (text: Text) {
  _ = (read_counter(text), read_date(text), read_reference(text))
}
