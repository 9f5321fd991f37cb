fn date_of(text: Str) -> Date? {
  words = tokens.split(text)
  (date, end) = try read_date(words, 0)
  if end == words.size { date } else { none }
}

fn fits(cited: Str, listed: Str) -> Bool? { (try date_of(cited)).fits(try date_of(listed)) }

test "a date is read whole, and shown as it's written" {
  text = each(
    "2019",
    "2019b",
    "2019ab",
    "1900/1953a",
    "1990–95",
    "n.d.",
    "n.d.-a",
    "in press",
    "forthcoming",
  )
  expect date_of(text).map(date => "{date}") == text
}

test "other numbers aren't dates" {
  expect date_of(each("", "999", "20190", "2019ba", "2200", "9999", "201é", "in time")) is none
}

expect date_of("n.d") == Date { year: "n.d." }

expect fits("2019", "2019a") == true
expect fits("2019a", "2019") == false
expect fits("2019a", "2019b") == false
expect fits("1953", "1900/1953") == true
expect fits("1900/1953", "1953") == true
expect fits("1905/1953", "1900/1953") == false
