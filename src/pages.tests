fn pages_in(text: Str) -> Text? {
  words = tokens.split(text)
  (try read_pages(words, 0)).text(text, words)
}

test "labeled pages are kept as they're written" {
  written = each(
    "p. 4",
    "p.4",
    "pp. 4–7, 9, and 12",
    "pp. 4--7",
    "pages xi-xiv",
    "pp. 45 ff.",
    "p. S12",
    "ch. IV–VI",
    "vol. 2, ch. 3, p. 45n3",
    "§ 3.2",
    "p. 1999",
    "pp. 12, 1999",
    "pp. 1990–1995, 1999",
  )
  expect pages_in("{each(", ", ": ", " ")}{written})") == written
}

expect pages_in(": 45)") == "p. 45"
expect pages_in(":1999)") == "p. 1999"
expect pages_in(", 45–47, 50; Lee") == "pp. 45–47, 50"
expect pages_in(", 1990–1995)") == "pp. 1990–1995"
expect pages_in("; p. 4)") == "p. 4"

expect pages_in(", p. 4, 2020, p. 7)") == "p. 4"
expect pages_in(", pp. 4–7, 2020)") == "pp. 4–7"
expect pages_in(", pp. 1201–1204; 2020)") == "pp. 1201–1204"
expect pages_in(": 1201, 2020: 3)") == "p. 1201"
expect pages_in(", p. 4, LI, 2020)") == "p. 4"
expect pages_in(", p. 4, Li, 2020)") == "p. 4"

test "other text after a date isn't pages" {
  expect pages_in(each(", 2020)", ", 45 patients)", "; Table 2)", ", p. )", ")", "")) is none
}

test "an author called Page isn't a page" {
  expect pages_in(each("; Page 2020)", ", Page 2020)")) is none
}
