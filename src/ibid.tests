// An "ibid." cites the same work as the citation before it.
import ./helpers { answer, paper_of }
import ./protocol

const listed: List<Text> = [
  "Adams, B. (2018). Ants.",
  "Lee, K. (2020). Moths.",
  "Wu, J. (2021). Bees.",
]

// Returns the converted lines and then the whole report.
fn in_full(written: Str, answered: [Text] = []) -> Text {
  var manuscript = paper_of(listed, answered), text = ""
  for line in written.lines() { text.add(manuscript.add_line(line)) }
  text.add(manuscript.end_text())
  (text + protocol.report_replies(manuscript.report())).trim_end()
}

test "with nothing before it, it's queried as missing" {
  expect in_full("It is so (Ibid., 4), as shown (Adams, 2018).") == """
    It is so (Ibid., 4), as shown [1].
    REF 1 Adams, B. (2018). Ants.
    QUERY missing line 1: ibid., p. 4
    QUERY uncited entry 2: Lee, K. (2020). Moths.
    QUERY uncited entry 3: Wu, J. (2021). Bees.
    DONE
    """
}

test "that query can be answered" {
  expect in_full("It is so (Ibid., 4), as shown (Adams, 2018).", ["entry 3: ibid."]) == """
    It is so [1, p. 4], as shown [2].
    REF 1 Wu, J. (2021). Bees.
    REF 2 Adams, B. (2018). Ants.
    ANSWERED line 1 entry 3: ibid., p. 4
    QUERY uncited entry 2: Lee, K. (2020). Moths.
    DONE
    """
}

expect answer("(IBID)", listed, ["keep: ibid."]) == "(IBID)\nANSWERED line 1 keep: ibid."

test "it's read at the start of parentheses, or after a semicolon or a signal in them" {
  (before, after) = each(
    ("(", " too)"),
    ("(so; ", ")"),
    ("(See ", ")"),
    ("(but see also ", ")"),
    ("(Cf. ", ")"),
    ("(cf ", ")"),
    ("(a [b] (c); ", ")"),
    ("(so [see ", "])"),
    ("[so (", "; 2018)]"),
  )
  word = each("ibid.", "Ibid.", "IBID", "iBid", "ib\u{ad}id\u{200b}.")
  expect answer("{before}{word}{after}", listed, ["entry 1: ibid."])
    == "{before}[1]{after}\nANSWERED line 1 entry 1: ibid."
}

test "other places and forms are left as they were" {
  rest = "ibid., p. 4, (Adams, ibid.), (ibidem), (op. cit.), (p. 7) and (ibid., 2018)."
  expect answer("So (Adams, 2018), {rest}", listed)
    == "So [1], {rest}\nQUERY authorless line 1: 2018"

  other = each(
    "see ibid.; ibid.",
    "[ibid.] [see ibid.] ([ibid.])",
    "(so) [so; ibid.]",
    "(so\n\nsee ibid.)",
    "(also ibid.) (e.g., ibid.) (see, ibid.) (oversee ibid.) (so: ibid.)",
    "(ibíd.) (ibid-like) (ib.)",
    "(ibid. 2018)",
  )
  expect answer("(Adams, 2018) {other}", listed) == "[1] {other}"
}

test "a date directly after it keeps its query" {
  (written, query) = each(
    ("(Ibid, 2018)", "missing line 1: Ibid, 2018"),
    ("(ibid., 2018: 4)", "authorless line 1: 2018, p. 4"),
    ("(ibid., n.d.)", "authorless line 1: n.d."),
    ("(see ibid. (2018))", "authorless line 1: 2018"),
    ("(ibid., [1867] 1976)", "authorless line 1: 1867/1976"),
  )
  expect answer(written, listed) == "{written}\nQUERY {query}"
}

expect answer("(ibid.: 2018)") == "(ibid.: 2018)\nQUERY missing line 1: ibid., p. 2018"
expect answer("(ibid, 1201–4)") == "(ibid, 1201–4)\nQUERY missing line 1: ibid., pp. 1201–4"

test "a listed author named Ibid is still cited" {
  references: List<Text> = ["Ibid, A., Lee, K., & Wu, J. (2019). Gnats."]
  expect answer("(Ibid) (Ibid et al., 2019; Ibid, Lee & Wu 2019)", references)
    == "(Ibid) [1]\nQUERY missing line 1: ibid."
}

test "its pages don't depend on a line break at the end of a bracket's reach" {
  opening = "({"word ".repeat(13_000)}\n{"x".repeat(each(510..535))}; ibid., pp. 4,"
  (whole, wrapped) = (answer("{opening} 5, 6)"), answer("{opening}\n5, 6)"))
  expect wrapped.replace("\n", " ") == whole.replace("\n", " ")
}
