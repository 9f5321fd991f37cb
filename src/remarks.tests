// Where a citation's pages end, and a remark starts.
import ./helpers { adams_and_lee, converted, insects, pick, pick_each }

test "a list or a range isn't cut in two by the closing bracket" {
  (written, expected) = each(
    ("(see Marx 1976, pp. 4, 9 for data)", "(see [1, pp. 4, 9] for data)"),
    ("(See Marx 1976, pp. 4 and 9.)", "(See [1, pp. 4 and 9].)"),
    ("(Marx 1976, pp. 4 and 9 respectively)", "([1, pp. 4 and 9] respectively)"),
    ("(Marx 1976, pp. 4 to 7)", "[1, pp. 4 to 7]"),
    ("(Marx 1976, 1,234 patients)", "([1], 1,234 patients)"),
    ("(Marx 1976, 12, 15 and 18 months)", "([1], 12, 15 and 18 months)"),
  )
  expect converted(written) == expected
}

expect converted("(compare Foucault 1977, p. 4 to Marx 1976)") == "(compare [1, p. 4] to [2])"
expect converted("(Foucault 1977, pp. 4, 1980 for more)") == "([1, pp. 4; 2] for more)"

type Figures = List<u8> where 1 <= it.size <= 4

// Writes the numbers with one of the `joints` before each but the first.
fn list_of(figures: Figures, joints: [Str], draw: u8) -> Text {
  var written = "{figures[0]}"
  for at in 1..figures.size { written.add("{pick(joints, Int(draw) + at)}{figures[at]}") }

  written
}

test "pages stay together, whatever remark follows" (
  starts: Figures,
  joint: u8,
  dash: u8,
  is_range: Bool,
) {
  last = if is_range {
    list_of([7, 9], ["-", "–", "‒", "--", " to ", " through "], dash)
  } else {
    "7"
  }

  pages = "{list_of(starts, [", ", " and ", ", and ", ","], joint)}, {last}"
  for remark in [
    " for data", " on method", " n. a", " passim", " emphasis added", ".", ", i.e. all",
  ] {
    expect converted("(Marx 1976, pp. {pages}{remark})") == "([1, pp. {pages}]{remark})"

    // Bare numbers that run on into a remark may be counts, so they all stay in the text.
    for lead in [", ", ": "] {
      expect converted("(Marx 1976{lead}{pages}{remark})")
        == if remark.starts_with(",") {
          "([1, pp. {pages}]{remark})"
        } else {
          "([1]{lead}{pages}{remark})"
        }
    }
  }
}

test "no part of a count is taken for a page" (figures: Figures, joint: u8, thousands: Bool) {
  counts = list_of(figures, [", ", " and ", " to ", "–", "."], joint)
  for unit in [" patients", "%", " mg"] {
    remark = ", {if thousands { "1,234, " } else { "" }}{counts}{unit}"
    expect converted("(Marx 1976{remark})") == "([1]{remark})"
  }

  remark = ", {figures[0]},234 patients"
  expect converted("(Marx 1976, p. 4{remark})") == "([1, p. 4]{remark})"
}

test "pages that stay in the text follow their own work's number" {
  remark = each(", esp. xii", ", IV", "; esp. p. 4")
  expect converted("(Marx 1976) (Mauss 1990; Marx 1976{remark})") == "[1] ([2]; [1]{remark})"
}

const signals: List<Text> = [", ", ", esp. ", ", see ", " at ", "; esp. p. ", "; see also pp. "]
const places: List<Text> = ["4", "S12", "xii", "IV", "v", "xi-xiv", "XI–XIV", "2:45", "iv ff."]

test "a page is never nearer to another work's number than to its own" (signal: u8, place: u8) {
  page = pick(places, place)
  remark = pick(signals, signal) + page
  for ending in [")", ".)", " for more)", "; Weber 1978)"] {
    output =
      converted("(Marx 1976) (Mauss 1990; Marx 1976{remark}{ending}").trim_prefix("[1] ").text()

    // Of the two numbers, Marx's is the last to be printed before his page.
    before_page = output.cut_text(" {page}").0
    expect output.contains(" {page}")
    expect before_page.bytes.last_where(byte => byte.is_digit()) == '1'
  }
}

test "neighbors share their brackets before a remark that has no pages" {
  remark = each(", i.e. both", "; Table 2", "; p < .05", ", for a review", "; Ho 2001, p. 4")
  expect converted("(Mauss 1990; Marx 1976{remark})").starts_with("([1–2]{remark})")
}

expect converted(
  "So (Lee 2018; Wu 2020, Appendix B), (Wu 2020; Lee 2018, my emphasis) "
    + "and (Lee 2018; Wu 2020, among others).",
  insects,
) == "So ([1]; [2], Appendix B), ([2]; [1], my emphasis) and ([1–2], among others)."

const about_one_work: List<Text> = ["appendix", "passim", "emphasis", "italics"]

const phrases: List<Text> = [
  "#", "# B", "my #", "# in the original", "see the author's #", "too, #",
]

test "a remark about one work keeps its number apart, as Appendix 2 does" (
  word: u8,
  capitals: u8,
  phrase: u8,
) {
  lower = pick(about_one_work, word)
  split = Int(capitals) % (lower.size + 1)
  remark = pick(phrases, phrase).replace("#", lower[..split].upper_ascii() + lower[split..])
  for outline in [
    "(Marx 1976) (Mauss 1990; Marx 1976, #)",
    "(Mauss 1990, Marx 1976, p. 4,\n#; Weber 1978)",
    "Foucault (1977, 1980, #)",
    "(Mauss 1990; Marx 1976), #",
  ] {
    expect converted(outline.replace("#", remark))
      == converted(outline.replace("#", "Appendix 2")).replace("Appendix 2", remark)
  }
}

test "such a remark has to follow a comma" {
  remark = each(" passim", "; emphasis added", "; see, e.g., Appendix B", " in Appendix B, too")
  expect converted("(Mauss 1990; Marx 1976{remark})") == "([1–2]{remark})"
}

test "the end of a work's pages stays with its number" {
  written = """
    So (Adams 2018, 45 n. 3), (ibid., 46 n. 1) and Adams (2018: 45 et seq.).
    So (Lee 2020; Adams 2018, Fig. 2A–D) and (Lee 2020; Adams 2018, para. 4(b)).
    So (Lee 2020; Adams 2018, pp. 45 et seq.) and (Lee 2020; Adams 2018, p. 4 top).
    """
  expect converted(written, ["Adams, B. (2018). Ants.", "Lee, K. (2020). Moths."]) == """
    So [1, p. 45 n. 3], [1, p. 46 n. 1] and Adams [1, pp. 45 et seq.].
    So [1, Fig. 2A–D; 2] and [1, para. 4(b); 2].
    So [1, pp. 45 et seq.; 2] and ([2]; [1, p. 4] top).
    """
}

// Each with the label that it gains if it's bare.
const whole_pages: List<(Text, Text)> = [
  ("2A–D", "pp."),
  ("S2b--e", "pp."),
  ("4(b)", "p."),
  ("4(2)(b)(iii)", "p."),
  ("4(a–c)", "p."),
  ("4(b)–(d)", "pp."),
  ("4(b)–5(a), 7(c)", "pp."),
  ("12(3): 45", "at"),
  ("45 n. 3", "p."),
  ("45 n.3", "p."),
  ("45 n3", "p."),
  ("xii note 3", "p."),
  ("45 nn. 3–4", "p."),
  ("45–46 n. 3", "pp."),
  ("45 n. 3, 47 fn. 1", "pp."),
  ("2:45 n. 3", "at"),
  ("45 et seq.", "pp."),
  ("45, et seq.", "pp."),
  ("4, 45 et seqq", "pp."),
]

test "such pages are read whole, wherever plain ones are" {
  (pages, gained) = each(whole_pages)
  for (written, printed) in [(pages, "{gained} {pages}"), ("sec. {pages}", "sec. {pages}")] {
    for (before, after) in [
      ("(Mauss 1990; Marx 1976, #)", "[1, #; 2]"),
      ("Marx (1976: #) (ibid.)", "Marx [1, #] [1, #]"),
      (
        "(ibid., #; Mauss 1990) (ibid. #)",
        "[1, #; 2] (ibid. {written})\nQUERY ambiguous line 1 entries 3,4: ibid., #",
      ),
      ("(Foucault 1977, #, 1980)", "[2, #; 3]"),
    ] {
      expect converted("(Marx 1976) {before.replace("#", written)}")
        == "[1] {after.replace("#", printed)}"
    }
  }
}

const run_on_scraps: List<Text> = [
  " top", " and after", " (my copy)", " [sic]", ": “so”", "—wrongly", "–end", "+", ". But no", " B",
]

type RunOn = List<u8> where 1 <= it.size <= 3

test "whatever runs on from pages directly follows their own number" (picks: RunOn, page: u8) {
  remark = pick_each(run_on_scraps, picks).join("")
  pages = pick(["p. 4", "pp. 4, 9 n. 3", "Fig. 2A–D", "§ 4(b)"], page)
  expect converted("(Marx 1976) (Mauss 1990; Marx 1976, {pages}{remark})")
    == "[1] ([2]; [1, {pages}]{remark})"
}

test "a last period, or an \"and\" before the next citation, isn't a remark" {
  (written, printed) = each((".", "."), (" and Weber 1978", " and [3]"), (", top", ", top"))
  expect converted("(Mauss 1990; Marx 1976, p. 4{written})") == "([1; 2, p. 4]{printed})"
}

test "a translation keeps the pages of an ibid., and passim keeps a number apart" {
  written = """
    So (Adams 2018, p. 4), (ibid., translation mine) and (ibid., passim).
    So (Lee 2020; Adams 2018, translation mine) and (Lee 2020; Adams 2018, passim).
    """
  expect converted(written, adams_and_lee) == """
    So [1, p. 4], ([1, p. 4], translation mine) and ([1], passim).
    So ([1–2], translation mine) and ([2]; [1], passim).
    """
}
