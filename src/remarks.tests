// Which remarks keep a number apart from its neighbors, or keep an "ibid." from repeating pages.
import ./helpers { adams_and_lee, converted, insects, pick, pick_each, three_works }

test "pages that stay in the text follow their own work's number" {
  remark = each(", esp. xii", ", IV", "; esp. p. 4")
  expect converted("(Marx 1976) (Mauss 1990; Marx 1976{remark})") == "[1] ([2]; [1]{remark})"
}

const signals: List<Text> = [", ", ", esp. ", ", see ", " at ", "; esp. p. ", "; see also pp. "]
const places: List<Text> = ["4", "S12", "xii", "IV", "v", "xi-xiv", "XI–XIV", "2:45", "iv ff."]

test "a page is never nearer to another work's number than to its own" (signal: u8, place: u8) {
  page = pick(places, place)
  remark = pick(signals, signal) + page
  for ending in [")", ".)", " for more)", "; Weber 1978)"] {
    output =
      converted("(Marx 1976) (Mauss 1990; Marx 1976{remark}{ending}").trim_prefix("[1] ").text()

    // Of the two numbers, Marx's is the last to be printed before his page.
    before_page = output.cut_text(" {page}").0
    expect output.contains(" {page}")
    expect before_page.bytes.last_where(byte => byte.is_digit()) == '1'
  }
}

test "neighbors share their brackets before a remark that has no pages" {
  remark = each(", i.e. both", "; Table 2", "; p < .05", ", for a review", "; Ho 2001, p. 4")
  expect converted("(Mauss 1990; Marx 1976{remark})").starts_with("([1–2]{remark})")
}

expect converted(
  "So (Lee 2018; Wu 2020, Appendix B), (Wu 2020; Lee 2018, my emphasis) "
    + "and (Lee 2018; Wu 2020, among others).",
  insects,
) == "So ([1]; [2], Appendix B), ([2]; [1], my emphasis) and ([1–2], among others)."

const about_one_work: List<Text> = ["appendix", "passim", "emphasis", "italics"]

const phrases: List<Text> = [
  "#", "# B", "my #", "# in the original", "see the author's #", "too, #",
]

test "a remark about one work keeps its number apart, as Appendix 2 does" (
  word: u8,
  capitals: u8,
  phrase: u8,
) {
  lower = pick(about_one_work, word)
  split = Int(capitals) % (lower.size + 1)
  remark = pick(phrases, phrase).replace("#", lower[..split].upper_ascii() + lower[split..])
  for outline in [
    "(Marx 1976) (Mauss 1990; Marx 1976, #)",
    "(Mauss 1990, Marx 1976, p. 4,\n#; Weber 1978)",
    "Foucault (1977, 1980, #)",
    "(Mauss 1990; Marx 1976), #",
  ] {
    expect converted(outline.replace("#", remark))
      == converted(outline.replace("#", "Appendix 2")).replace("Appendix 2", remark)
  }
}

test "such a remark has to follow a comma" {
  remark = each(" passim", "; emphasis added", "; see, e.g., Appendix B", " in Appendix B, too")
  expect converted("(Mauss 1990; Marx 1976{remark})") == "([1–2]{remark})"
}

const run_on_scraps: List<Text> = [
  " top", " and after", " (my copy)", " [sic]", ": “so”", "—wrongly", "–end", "+", ". But no", " B",
]

type RunOn = List<u8> where 1 <= it.size <= 3

test "whatever runs on from pages directly follows their own number" (picks: RunOn, page: u8) {
  remark = pick_each(run_on_scraps, picks).join("")
  pages = pick(["p. 4", "pp. 4, 9 n. 3", "Fig. 2A–D", "§ 4(b)"], page)
  expect converted("(Marx 1976) (Mauss 1990; Marx 1976, {pages}{remark})")
    == "[1] ([2]; [1, {pages}]{remark})"
}

test "a last period, or an \"and\" before the next citation, isn't a remark" {
  (written, printed) = each((".", "."), (" and Weber 1978", " and [3]"), (", top", ", top"))
  expect converted("(Mauss 1990; Marx 1976, p. 4{written})") == "([1; 2, p. 4]{printed})"
}

test "a translation keeps the pages of an ibid., and passim keeps a number apart" {
  written = """
    So (Adams 2018, p. 4), (ibid., translation mine) and (ibid., passim).
    So (Lee 2020; Adams 2018, translation mine) and (Lee 2020; Adams 2018, passim).
    """
  expect converted(written, adams_and_lee) == """
    So [1, p. 4], ([1, p. 4], translation mine) and ([1], passim).
    So ([1–2], translation mine) and ([2]; [1], passim).
    """
}

test "an ibid. doesn't get the earlier page if it may have one of its own" {
  written = "So (Adams, 2018, p. 4), (ibid., emphasis added), (ibid. 45), (ibid.), "
    + "(ibid., esp. p. 9) and (ibid.)."
  expect converted(written, three_works)
    == "So [1, p. 4], ([1, p. 4], emphasis added), [1, p. 45], [1, p. 45], "
      + "([1], esp. p. 9) and [1]."
}

table Remark  | text: Str        | is_about_quotation: Bool | has_figure: Bool {
  emphasis    | "emphasis added" | true                     | false
  italics     | "Italics mine"   | true                     | false
  translation | "my translation" | true                     | false
  review      | "for a review"   | false                    | false
  preface     | "in the Preface" | false                    | false
  roman       | "esp. xii"       | false                    | false
  page        | "esp. p. 9"      | false                    | true
  line        | "line 12"        | false                    | true
}

type Remarks = List<Remark> where it.size <= 3

test "an ibid. repeats pages just if any remark is only about a quotation" (
  remarks: Remarks,
  has_commas: Bool,
  later: Remark?,
) {
  repeats = remarks.is_empty()
    or (remarks.any(remark => remark.is_about_quotation)
      and not remarks.any(remark => remark.has_figure))
  number = if repeats { "[1, p. 3]" } else { "[1]" }
  rest = remarks.map(remark => "{if has_commas { "," } else { "" }} {remark.text}").join("")
    + (later.map(remark => "; {remark.text}") else "")
  if rest == "" { return }
  for written in [rest, rest.replace(" ", "\n")] {
    expect converted("(Wu 2021, 3) (ibid.{written}) 7 italics (ibid.)", three_works)
      == "[1, p. 3] ({number}{written}) 7 italics {number}"
  }
}

test "another citation isn't a remark" {
  (written, expected) = each(
    ("(ibid., Lee 2020, 5)", "[1, p. 3; 2, p. 5]"),
    ("(ibid. and Lee 2020.)", "([1, p. 3] and [2].)"),
    ("(ibid., quoting Lee 2020)", "([1], quoting [2])"),
    ("(ibid., my italics, cf. Lee 2020)", "([1], my italics, cf. [2])"),
  )
  expect converted("(Wu 2021, 3) {written}", three_works) == "[1, p. 3] {expected}"
}

test "an ibid.'s remark doesn't depend on a line break at the end of a bracket's reach" {
  opening = "(Wu 2021, 3) ({"word ".repeat(13_000)}\n{"x".repeat(each(510..535))}; ibid., my"
  (whole, wrapped) =
    (converted("{opening} italics)", three_works), converted("{opening}\nitalics)", three_works))
  expect wrapped.replace("\n", " ") == whole.replace("\n", " ")
}
