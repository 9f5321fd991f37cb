import ./helpers { converted, pick }

fn pages_in(text: Str) -> Text? {
  words = tokens.split(text)
  (try read_pages(words, 0)).text(text, words)
}

test "labeled pages are kept as they're written" {
  written = each(
    "p. 4",
    "p.4",
    "pp. 4–7, 9, and 12",
    "pp. 4--7",
    "pages xi-xiv",
    "pp. 45 ff.",
    "p. S12",
    "ch. IV–VI",
    "vol. 2, ch. 3, p. 45n3",
    "§ 3.2",
    "p. 1999",
    "pp. 12, 1999",
    "pp. 1990–1995, 1999",
  )
  expect pages_in("{each(", ", ": ", " ")}{written})") == written
}

expect pages_in(": 45)") == "p. 45"
expect pages_in(":1999)") == "p. 1999"
expect pages_in(", 45–47, 50; Lee") == "pp. 45–47, 50"
expect pages_in(", 1990–1995)") == "pp. 1990–1995"
expect pages_in("; p. 4)") == "p. 4"

expect pages_in(", p. 4, 2020, p. 7)") == "p. 4"
expect pages_in(", pp. 4–7, 2020)") == "pp. 4–7"
expect pages_in(", pp. 1201–1204; 2020)") == "pp. 1201–1204"
expect pages_in(": 1201, 2020: 3)") == "p. 1201"
expect pages_in(", p. 4, LI, 2020)") == "p. 4"
expect pages_in(", p. 4, Li, 2020)") == "p. 4"

test "other text after a date isn't pages" {
  expect pages_in(each(", 2020)", ", 45 patients)", "; Table 2)", ", p. )", ")", "")) is none
}

test "an author called Page isn't a page" {
  expect pages_in(each("; Page 2020)", ", Page 2020)")) is none
}

test "a list or a range isn't cut in two by the closing bracket" {
  (written, expected) = each(
    ("(see Marx 1976, pp. 4, 9 for data)", "(see [1, pp. 4, 9] for data)"),
    ("(See Marx 1976, pp. 4 and 9.)", "(See [1, pp. 4 and 9].)"),
    ("(Marx 1976, pp. 4 and 9 respectively)", "([1, pp. 4 and 9] respectively)"),
    ("(Marx 1976, pp. 4 to 7)", "[1, pp. 4 to 7]"),
    ("(Marx 1976, 1,234 patients)", "([1], 1,234 patients)"),
    ("(Marx 1976, 12, 15 and 18 months)", "([1], 12, 15 and 18 months)"),
  )
  expect converted(written) == expected
}

expect converted("(compare Foucault 1977, p. 4 to Marx 1976)") == "(compare [1, p. 4] to [2])"
expect converted("(Foucault 1977, pp. 4, 1980 for more)") == "([1, pp. 4; 2] for more)"

type Figures = List<u8> where 1 <= it.size <= 4

// Writes the numbers with one of the `joints` before each but the first.
fn list_of(figures: Figures, joints: [Str], draw: u8) -> Text {
  var written = "{figures[0]}"
  for at in 1..figures.size { written.add("{pick(joints, Int(draw) + at)}{figures[at]}") }

  written
}

test "pages stay together, whatever remark follows" (
  starts: Figures,
  joint: u8,
  dash: u8,
  is_range: Bool,
) {
  last = if is_range {
    list_of([7, 9], ["-", "–", "‒", "--", " to ", " through "], dash)
  } else {
    "7"
  }

  pages = "{list_of(starts, [", ", " and ", ", and ", ","], joint)}, {last}"
  for remark in [
    " for data", " on method", " n. a", " passim", " emphasis added", ".", ", i.e. all",
  ] {
    expect converted("(Marx 1976, pp. {pages}{remark})") == "([1, pp. {pages}]{remark})"

    // Bare numbers that run on into a remark may be counts, so they all stay in the text.
    for lead in [", ", ": "] {
      expect converted("(Marx 1976{lead}{pages}{remark})")
        == if remark.starts_with(",") {
          "([1, pp. {pages}]{remark})"
        } else {
          "([1]{lead}{pages}{remark})"
        }
    }
  }
}

test "no part of a count is taken for a page" (figures: Figures, joint: u8, thousands: Bool) {
  counts = list_of(figures, [", ", " and ", " to ", "–", "."], joint)
  for unit in [" patients", "%", " mg"] {
    remark = ", {if thousands { "1,234, " } else { "" }}{counts}{unit}"
    expect converted("(Marx 1976{remark})") == "([1]{remark})"
  }

  remark = ", {figures[0]},234 patients"
  expect converted("(Marx 1976, p. 4{remark})") == "([1, p. 4]{remark})"
}

test "the end of a work's pages stays with its number" {
  written = """
    So (Adams 2018, 45 n. 3), (ibid., 46 n. 1) and Adams (2018: 45 et seq.).
    So (Lee 2020; Adams 2018, Fig. 2A–D) and (Lee 2020; Adams 2018, para. 4(b)).
    So (Lee 2020; Adams 2018, pp. 45 et seq.) and (Lee 2020; Adams 2018, p. 4 top).
    """
  expect converted(written, ["Adams, B. (2018). Ants.", "Lee, K. (2020). Moths."]) == """
    So [1, p. 45 n. 3], [1, p. 46 n. 1] and Adams [1, pp. 45 et seq.].
    So [1, Fig. 2A–D; 2] and [1, para. 4(b); 2].
    So [1, pp. 45 et seq.; 2] and ([2]; [1, p. 4] top).
    """
}

// Each with the label that it gains if it's bare.
const whole_pages: List<(Text, Text)> = [
  ("2A–D", "pp."),
  ("S2b--e", "pp."),
  ("4(b)", "p."),
  ("4(2)(b)(iii)", "p."),
  ("4(a–c)", "p."),
  ("4(b)–(d)", "pp."),
  ("4(b)–5(a), 7(c)", "pp."),
  ("12(3): 45", "at"),
  ("45 n. 3", "p."),
  ("45 n.3", "p."),
  ("45 n3", "p."),
  ("xii note 3", "p."),
  ("45 nn. 3–4", "p."),
  ("45–46 n. 3", "pp."),
  ("45 n. 3, 47 fn. 1", "pp."),
  ("2:45 n. 3", "at"),
  ("45 et seq.", "pp."),
  ("45, et seq.", "pp."),
  ("4, 45 et seqq", "pp."),
]

test "such pages are read whole, wherever plain ones are" {
  (pages, gained) = each(whole_pages)
  for (written, printed) in [(pages, "{gained} {pages}"), ("sec. {pages}", "sec. {pages}")] {
    for (before, after) in [
      ("(Mauss 1990; Marx 1976, #)", "[1, #; 2]"),
      ("Marx (1976: #) (ibid.)", "Marx [1, #] [1, #]"),
      (
        "(ibid., #; Mauss 1990) (ibid. #)",
        "[1, #; 2] (ibid. {written})\nQUERY ambiguous line 1 entries 3,4: ibid., #",
      ),
      ("(Foucault 1977, #, 1980)", "[2, #; 3]"),
    ] {
      expect converted("(Marx 1976) {before.replace("#", written)}")
        == "[1] {after.replace("#", printed)}"
    }
  }
}
