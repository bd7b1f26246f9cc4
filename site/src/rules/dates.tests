test "dates are read with the day first" {
  text = each("4 March 1987", "Korvat, 4 MAR 1987", "Date: 04.03.1987", "4/3/87", "1987-03-04")
  expect read_date(text) == time.Date.of(1987, 3, 4)
  expect read_date("4.3.05") == time.Date.of(2005, 3, 4)
  expect read_date(each("", "March 1987", "31 February 1987", "1? March 1987", "4 Ma 1987")) is none
}

test "a year of two digits is from 1930 to 2029" {
  expect ["1.1.30", "1.1.99", "1.1.00", "1.1.29"].map(text => read_date(text)?.year else 0)
    == [1930, 1999, 2000, 2029]
}

test "a date's day may be an ordinal" {
  expect read_date("12th June 1991") == time.Date.of(1991, 6, 12)
  expect read_date(each("31st June 1991", "th June 1991", "12x June 1991", "1stth June 1991"))
    is none
  expect read_date(each("12 6th 1991", "12 June 91st")) is none
}
