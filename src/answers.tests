test "an answer has four forms" {
  fourth = Verdict.entry(Choice { entry: 3, written: "4" })
  forms: List<(Text, Int?, Verdict)> = [
    ("entry 4", none, fourth),
    ("keep", none, :keep),
    ("line 999999999 entry 4", 999_999_999, fourth),
    ("line 02 keep", 2, :keep),
  ]
  for (heading, line, verdict) in forms {
    expect parse("{heading}: Lee, 2020, at 2:45", 7)
      == Answer { number: 7, line, verdict, quotation: "Lee, 2020, at 2:45" }
  }
}

test "invisible characters and the spaces around a quotation are ignored" {
  text = each(
    "keep:WHO, 2019",
    "keep:   WHO, 2019 \t",
    "keep: \u{200b} W\u{ad}HO, 2019\u{a0}\u{feff} ",
    "\u{2060}keep\u{200e}: WHO, 2019",
  )
  expect parse(text, 1)?.quotation == "WHO, 2019"
}

test "any other form isn't understood" {
  heading = each(
    "",
    "4",
    "entry",
    "Keep",
    "keep 4",
    "keep ",
    " keep",
    "entry  4",
    "entry 4 keep",
    "line 1",
    "line keep",
    "entry 4 line 1",
    "line 1 line 2 keep",
  )
  expect parse("{heading}: WHO, 2019", 1) is none
}

test "an answer needs a quotation" {
  expect parse(each("", "keep", "keep WHO, 2019", "entry 4:", "keep:  ", "keep: \u{200b} "), 1)
    is none
}

test "a line or an entry is one to nine digits above zero" {
  count = each("0", "000", "-1", "+1", "1.0", "1_0", "4a", "٤", "1000000000", "0000000001")
  expect parse("entry {count}: WHO, 2019", 1) is none
  expect parse("line {count} keep: WHO, 2019", 1) is none
}

test "an answer may name the last entry, but none beyond it" {
  var answers = Answers()
  answers.add("entry 9: WHO, 2019", 9)
  expect answers.add("entry {each(10, 999_999_999)}: WHO, 2019", 9) fails BadAnswer.no_entry(2)
}

// Returns the number of the answer that settles "Lee, 2020, p. 9" on line 2.
fn chosen(texts: [Text], subject: Subject = :citation) -> Int? {
  var answers = Answers()
  for text in texts { answers.add(text, 9) }
  answers.find(Question {
    line: 2,
    subject,
    quotation: "Lee, 2020, p. 9",
    without_pages: "Lee, 2020",
  })?.number
}

test "an answer covers no other quotation, pages or line" {
  quotation = each("Lee", "lee, 2020", "Lee 2020", "Lee,  2020", "Lee, 2020a", "Lee, 2020, p. 4")
  expect chosen(["keep: {quotation}", "line 1 keep: Lee, 2020, p. 9"]) is none
}

test "a line is preferred, then pages, and then the last that was sent" {
  rising = [
    "#: Lee, 2020",
    "#: Lee, 2020, p. 9",
    "line 2 #: Lee, 2020",
    "line 2 #: Lee, 2020, p. 9",
  ]
  (first, second) = (each(0..4), each(0..4))
  expect chosen([
    rising[first].replace("#", each("keep", "entry 1")),
    rising[second].replace("#", each("keep", "entry 1")),
  ]) == if first > second { 1 } else { 2 }
}

test "an entry that can't cover a query doesn't hide a keep that does" {
  texts: List<Text> = ["keep: Lee, 2020", "entry 1: Lee, 2020", "line 2 entry 1: Lee, 2020"]
  expect chosen(texts, :own_numbers) == 1
  expect chosen(texts[1..], :own_numbers) is none
  expect chosen(texts, :lone_date) == 3
  expect chosen(texts[..2], :lone_date) == 1
  expect chosen(texts[1..2], :lone_date) is none
}
