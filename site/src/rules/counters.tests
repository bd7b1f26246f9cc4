test "counters are read in the ways that typists write them" {
  expect read_counter(each("Page 2 of 4", "2/4", "Sheet 2 of 4", "p.2 / 4"))
    == Counter { number: 2, total: 4 }
  expect read_counter(each("- 2 -", "– 2 –", "2", "(2)", "Sheet No. 2")) == Counter { number: 2 }
}

test "what isn't surely a counter isn't read as one" {
  expect read_counter(each("", "Page ? of 4", "Page 5 of 4", "0", "1987", "12.03.87", "2 pumps"))
    is none
}

test "any counter reads back from its label" (counter: Counter) {
  is_possible = counter.number <= (counter.total else 999)
  expect read_counter(counter.label()) == if is_possible { counter } else { none }
}

test "a counter that has lost its number isn't read, and one that's cut short keeps it" (
  counter: Counter,
) {
  (number, total) = (counter.number, max(counter.number, counter.total else 0))
  for label in ["", "Page ", "Sheet No. ", "p.", "- "] {
    for between in [" of ", " OF ", "/", " / "] {
      expect read_counter("{label}{between}{total}") is none
      expect read_counter("{label}{number}{between}") == Counter { number }
      expect read_counter("{label}{number}{between}{total}") == Counter { number, total }
    }
  }
}
