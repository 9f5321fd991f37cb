test "an answer has four forms" {
  fourth = Verdict.entry(Choice { entry: 3, written: "4" })
  forms: List<(Text, Int?, Verdict)> = [
    ("entry 4", none, fourth),
    ("keep", none, :keep),
    ("line 999999999 entry 4", 999_999_999, fourth),
    ("line 02 keep", 2, :keep),
  ]
  for (heading, line, verdict) in forms {
    expect parse("{heading}: Lee, 2020, at 2:45", 7)
      == Answer { number: 7, line, verdict, quotation: "Lee, 2020, at 2:45" }
  }
}

test "invisible characters and the spaces around a quotation are ignored" {
  text = each(
    "keep:WHO, 2019",
    "keep:   WHO, 2019 \t",
    "keep: \u{200b} W\u{ad}HO, 2019\u{a0}\u{feff} ",
    "\u{2060}keep\u{200e}: WHO, 2019",
  )
  expect parse(text, 1)?.quotation == "WHO, 2019"
}

test "any other form isn't understood" {
  heading = each(
    "",
    "4",
    "entry",
    "Keep",
    "keep 4",
    "keep ",
    " keep",
    "entry  4",
    "entry 4 keep",
    "line 1",
    "line keep",
    "entry 4 line 1",
    "line 1 line 2 keep",
  )
  expect parse("{heading}: WHO, 2019", 1) is none
}

test "an answer needs a quotation" {
  expect parse(each("", "keep", "keep WHO, 2019", "entry 4:", "keep:  ", "keep: \u{200b} "), 1)
    is none
}

test "a line or an entry is one to nine digits above zero" {
  count = each("0", "000", "-1", "+1", "1.0", "1_0", "4a", "٤", "1000000000", "0000000001")
  expect parse("entry {count}: WHO, 2019", 1) is none
  expect parse("line {count} keep: WHO, 2019", 1) is none
}

test "an answer may name the last entry, but none beyond it" {
  var answers = Answers()
  answers.add("entry 9: WHO, 2019", 9)
  expect answers.add("entry {each(10, 999_999_999)}: WHO, 2019", 9) fails BadAnswer.no_entry(2)
}
