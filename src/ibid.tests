// An "ibid." cites the same work as the citation before it.
import ./helpers { adams_and_lee, converted, in_full, pick_each, three_works, wildlife }
import ./quotas { OverQuota }

test "it has the same work, and the same page" {
  written = "Ants vary (Adams, 2018, p. 4). They dig (ibid., p. 9), and sting (Ibid.). "
    + "Lee (2020) doubts it (IBID)."
  expect in_full(written, three_works) == """
    Ants vary [1, p. 4]. They dig [1, p. 9], and sting [1, p. 9]. Lee [2] doubts it [2].
    REF 1 Adams, B. (2018). Ants.
    REF 2 Lee, K. (2020). Moths.
    QUERY uncited entry 3: Wu, J. (2021). Bees.
    DONE
    """
}

test "its pages are read as they are after a year" {
  written = "So (Wu 2021), (ibid.: 45), (ibid, 12–14), (ibid., 2:45) and (ibid., vol. 2: 7)."
  expect converted(written, three_works)
    == "So [1], [1, p. 45], [1, pp. 12–14], [1, at 2:45] and [1, vol. 2: 7]."
}

test "it stands among other words and citations" {
  written = "So (Adams, 2018), then (ibid.; Lee, 2020). Wu (2021, p. 3) agrees "
    + "(see ibid., p. 8, for data), and Wu (ibid.) adds more (Lee, 2020; cf. ibid., 5)."
  expect converted(written, three_works)
    == "So [1], then [1–2]. Wu [3, p. 3] agrees (see [3, p. 8], for data), and Wu [3, p. 8] "
      + "adds more ([2]; cf. [2, p. 5])."
}

test "it reaches across a paragraph and a line" {
  expect converted(
    "Bees hum (Wu, 2021, p. 3).\n\nThey also dance (ibid.,\np. 6) at dawn.",
    three_works,
  ) == "Bees hum [1, p. 3].\n\nThey also dance [1, p. 6] at dawn."
}

test "it follows the last citation that was written" {
  (written, expected) = each(
    ("(Wu 2021) (Lee 2020; Wu 2021, 3; cf. ibid.)", "[1] ([1, p. 3; 2]; cf. [1, p. 3])"),
    ("(Wu 2021, 3; Lee 2020; cf. ibid.)", "([1, p. 3; 2]; cf. [2])"),
    ("(Wu 2021, 3; ibid.; ibid., 4)", "[1, p. 3; 1, p. 4]"),
    (
      "(Wu 2021, vol. 2: 7) Wu (ibid., my italics)",
      "[1, vol. 2: 7] Wu ([1, vol. 2: 7], my italics)",
    ),
    ("(Wu 2021) in [5] (ibid.)", "[1] in [5] [1]\nQUERY numbered line 1: [5]"),
    ("(Wu 2021) (ibid., Lee 2020)", "[1] [1–2]"),
    ("(Wu 2021) (ibid.; see 2020)", "[1] ([1]; see 2020)\nQUERY authorless line 1: 2020"),
  )
  expect converted(written, three_works) == expected
}

test "after a queried citation, it's queried too, and never reaches further back" {
  (doubted, query, heading) = each(
    ("(Ho, 2001, 4)", "missing line 2: Ho, 2001", "missing line 3"),
    ("(Lee 2020: 4)", "ambiguous line 2 entries 2,3: Lee, 2020", "ambiguous line 3 entries 2,3"),
    ("(2001: 4)", "authorless line 2: 2001", "missing line 3"),
    ("(John Wu 2020: 4)", "missing line 2: John Wu, 2020", "missing line 3"),
  )
  expect converted(
    "(Adams 2018)\n{doubted}\n(Ibid) (ibid., 9) (Adams 2018) (ibid.)",
    wildlife[..5] + wildlife[7..],
  ) == """
    [1]
    {doubted}
    (Ibid) (ibid., 9) [1] [1]
    QUERY {query}, p. 4
    QUERY {heading}: ibid.
    QUERY {heading}: ibid., p. 9
    """
}

test "a paper may repeat exactly 1 MiB of pages, and just those that it prints count" {
  long_pages = "{"1".repeat(1016)}–2"  // With "pp. ", that's 1,024 bytes.
  full = "(Ho 2001, 4) (ibid.) (Wu 2021) (ibid., {long_pages}){" (ibid.)".repeat(1024)}"
  expect converted("{full} (ibid., 4) (Lee 2020) (ibid.)", three_works)
    .contains("[1, p. 4] [2] [2]")
  expect converted("{full} (ibid., 4) (ibid.)", three_works) fails OverQuota.repeats
}

test "with nothing before it, it's queried as missing" {
  expect in_full("It is so (Ibid., 4), as shown (Adams, 2018).", three_works) == """
    It is so (Ibid., 4), as shown [1].
    REF 1 Adams, B. (2018). Ants.
    QUERY missing line 1: ibid., p. 4
    QUERY uncited entry 2: Lee, K. (2020). Moths.
    QUERY uncited entry 3: Wu, J. (2021). Bees.
    DONE
    """
}

test "that query can be answered" {
  expect in_full("It is so (Ibid., 4), as shown (Adams, 2018).", three_works, ["entry 3: ibid."])
    == """
      It is so [1, p. 4], as shown [2].
      REF 1 Wu, J. (2021). Bees.
      REF 2 Adams, B. (2018). Ants.
      ANSWERED line 1 entry 3: ibid., p. 4
      QUERY uncited entry 2: Lee, K. (2020). Moths.
      DONE
      """
}

expect converted("(IBID)", three_works, ["keep: ibid."]) == "(IBID)\nANSWERED line 1 keep: ibid."

test "it takes the entry that the citation before it was given, and its query is answered" {
  written = "(Lee 2020, 4) (ibid.)\n(ibid., 9; Adams 2018) (ibid.)\n(Lee 2020) (ibid.)"
  expect converted(written, wildlife[..3], ["line 1 entry 03: Lee, 2020"]) == """
    [1, p. 4] [1, p. 4]
    [1, p. 9; 2] (ibid.)
    (Lee 2020) (ibid.)
    ANSWERED line 1 entry 03: Lee, 2020, p. 4
    ANSWERED line 1 entry 03: ibid.
    ANSWERED line 2 entry 03: ibid., p. 9
    QUERY ambiguous line 2 entries 1,2,3: ibid.
    QUERY ambiguous line 3 entries 2,3: Lee, 2020
    QUERY ambiguous line 3 entries 2,3: ibid.
    """
}

test "its own answer comes first, and only an entry is passed on" {
  answered: List<Text> = ["entry 1: Ho, 2001", "line 2 entry 2: ibid.", "line 4 keep: ibid."]
  expect converted("(Ho 2001, 4)\n(ibid.)\n(ibid., 9)\n(ibid.)\n(ibid.)", three_works, answered)
    == """
      [1, p. 4]
      [2]
      [2, p. 9]
      (ibid.)
      (ibid.)
      ANSWERED line 1 entry 1: Ho, 2001, p. 4
      ANSWERED line 2 entry 2: ibid.
      ANSWERED line 3 entry 2: ibid., p. 9
      ANSWERED line 4 keep: ibid.
      QUERY missing line 5: ibid.
      """
}

// A citation that's kept still comes between an "ibid." and an earlier work.
expect converted("(Wu 2021) (IL, 2010) (ibid.)", three_works, ["keep: IL, 2010"])
  == "[1] (IL, 2010) (ibid.)\nANSWERED line 1 keep: IL, 2010\nQUERY missing line 1: ibid."

// One that has no query can't be answered.
expect converted("(Wu 2021) (ibid.)", three_works, ["entry 1: ibid."])
  == "[1] [1]\nQUERY unused answer 1: ibid."

test "it's read at the start of parentheses, or after a semicolon or a signal in them" {
  (before, after) = each(
    ("(", " too)"),
    ("(so; ", ")"),
    ("(See ", ")"),
    ("(but see also ", ")"),
    ("(Cf. ", ")"),
    ("(cf ", ")"),
    ("(a [b] (c); ", ")"),
    ("(so [see ", "])"),
    ("[so (", "; 2018)]"),
  )
  word = each("ibid.", "Ibid.", "IBID", "iBid", "ib\u{ad}id\u{200b}.")
  expect converted("{before}{word}{after}", three_works, ["entry 1: ibid."])
    == "{before}[1]{after}\nANSWERED line 1 entry 1: ibid."
}

test "other places and forms are left as they were" {
  rest = "ibid., p. 4, (Adams, ibid.), (ibidem), (op. cit.), (p. 7) and (ibid., 2018)."
  expect converted("So (Adams, 2018), {rest}", three_works)
    == "So [1], {rest}\nQUERY authorless line 1: 2018"

  other = each(
    "see ibid.; ibid.",
    "[ibid.] [see ibid.] ([ibid.])",
    "(so) [so; ibid.]",
    "(so\n\nsee ibid.)",
    "(also ibid.) (e.g., ibid.) (see, ibid.) (oversee ibid.) (so: ibid.)",
    "(ibíd.) (ibid-like) (ib.)",
    "(ibid. 2018)",
  )
  expect converted("(Adams, 2018) {other}", three_works) == "[1] {other}"
}

test "a date directly after it keeps its query" {
  (written, query) = each(
    ("(Ibid, 2018)", "missing line 1: Ibid, 2018"),
    ("(ibid., 2018: 4)", "authorless line 1: 2018, p. 4"),
    ("(ibid., n.d.)", "authorless line 1: n.d."),
    ("(see ibid. (2018))", "authorless line 1: 2018"),
    ("(ibid., [1867] 1976)", "authorless line 1: 1867/1976"),
  )
  expect converted(written, three_works) == "{written}\nQUERY {query}"
}

expect converted("(ibid.: 2018)") == "(ibid.: 2018)\nQUERY missing line 1: ibid., p. 2018"
expect converted("(ibid, 1201–4)") == "(ibid, 1201–4)\nQUERY missing line 1: ibid., pp. 1201–4"

test "a listed author named Ibid is still cited" {
  references: List<Text> = ["Ibid, A., Lee, K., & Wu, J. (2019). Gnats."]
  expect converted("(Ibid) (Ibid et al., 2019; Ibid, Lee & Wu 2019)", references)
    == "(Ibid) [1]\nQUERY missing line 1: ibid."
}

test "its pages don't depend on a line break at the end of a bracket's reach" {
  opening = "({"word ".repeat(13_000)}\n{"x".repeat(each(510..535))}; ibid., pp. 4,"
  (whole, wrapped) = (converted("{opening} 5, 6)"), converted("{opening}\n5, 6)"))
  expect wrapped.replace("\n", " ") == whole.replace("\n", " ")
}

const page_scraps: List<Text> =
  "45 1201 1201–4 xii IV S12 – : , , and ff. p. pp. vol. patients for".words()
    .map(word => copy word)

type Picks = List<u8> where 1 <= it.size <= 5

test "its pages are read the same with no comma before them" (picks: Picks) {
  rest = pick_each(page_scraps, picks).join(" ").trim_chars(ascii_set(",: ")).text()
  if rest == "" { return }
  expected = converted("(Wu 2021, 3) (ibid., {rest})", three_works).replace(", {rest})", " {rest})")

  // A date isn't pages, and is only queried after a comma.
  expect converted("(Wu 2021, 3) (ibid. {rest})", three_works).lines()[0] == expected.lines()[0]
}

test "it doesn't repeat the pages of another work" {
  answered: List<Text> = ["entry 2: Brown, 2001", "line 1 entry 3: ibid."]
  expect converted("It holds (Brown 2001, p. 3), and again (ibid.).", three_works, answered) == """
    It holds [1, p. 3], and again [2].
    ANSWERED line 1 entry 2: Brown, 2001, p. 3
    ANSWERED line 1 entry 3: ibid.
    """
}

// Entries 1 and 6 of `wildlife` are one work.
table Choice | verdict: Str {
  unanswered | ""
  keep       | "keep"
  ants       | "entry 1"
  ants_again | "entry 6"
  moths      | "entry 2"
}

type Steps = List<(Choice, Bool)> where it.size <= 8

// Each page is the number of the line that has it.
test "a page is only printed with the work that it was written for, whatever the answers" (
  steps: Steps,
  is_ambiguous: Bool,
) {
  var lines = List<Text>(), answered = List<Text>()
  for at, (choice, has_page) in steps {
    cited = if at > 0 { "ibid." } else if is_ambiguous { "Lee, 2020" } else { "Ho, 2001" }
    lines.push(if has_page { "({cited}, p. {at + 1})" } else { "({cited})" })
    if choice is not :unanswered { answered.push("line {at + 1} {choice.verdict}: {cited}") }
  }

  output = converted(lines.join("\n"), wildlife, answered)
  printed = output.lines()
  for line in printed.first_items(steps.size) {
    (number, page) = line.cut_text(", p. ")
    if line.starts_with("[") and page?.trim_suffix("]").to_int() is some(origin) {
      expect printed[origin - 1] == "{number}, p. {origin}]"
    }
  }
}

test "after parentheses with several works, it's ambiguous" {
  written = """
    So (Adams, 2018; Wu, 2021), (ibid., p. 4) and (Wu, 2021; Lee, 2020; cf. ibid., 5).
    It holds (Brown 2001, p. 3), and again (ibid.).
    """
  expect converted(written, three_works, ["entry 2: Brown, 2001", "line 2 entry 3: ibid."]) == """
    So [1–2], (ibid., p. 4) and ([2–3]; cf. [3, p. 5]).
    It holds [3, p. 3], and again [2].
    QUERY ambiguous line 1 entries 1,3: ibid., p. 4
    ANSWERED line 2 entry 2: Brown, 2001, p. 3
    ANSWERED line 2 entry 3: ibid.
    """
}

test "it fits every work of the parentheses that closed before it" {
  (before, entries) = each(
    ("(Wu 2022; Adams 2018)", "1,9"),
    ("(see Wu 2022 and Adams 2018, for a review) and (so on)", "1,9"),
    ("Wu (2022, 2020)", "8,9"),
    ("(Lee 2020a, b)", "2,3"),
    ("(Wu 2022; Lee 2020; Ho 2001)", "2,3,9"),
    ("(Wu 2022) (ibid.; Adams 2018)", "1,9"),
    ("(Wu 2022, 2020) (ibid.; Adams 2018)", "1,8,9"),
    ("(Wu 2022, 2020) (ibid.)", "8,9"),
    ("(as Wu (2022) and Adams [2018] say)", "1,9"),
    ("(Adams 2018, unlike Wu (2022, 2020))", "1,8,9"),
    ("(Adams 2018 (Wu 2022, 2020); ibid.)", "1,8,9"),
    ("(Adams 2018) (Wu 2022, 2020)", "8,9"),
  )
  for (space, line) in [(" ", 1), (".\n", 2), ("\n\nSo.\n", 4)] {
    expect converted("{before}{space}(ibid., 4)", wildlife)
      .contains("QUERY ambiguous line {line} entries {entries}: ibid., p. 4")
  }
}

test "it has the last work if those parentheses have no other, or are still open" {
  written = each(
    "(Adams 2018; Adams 2018, 3) (ibid., 4)",
    "(Ho 2001; John Wu 2020; Adams 2018) (ibid., 4)",
    "(Wu 2020, 2022) Adams (2018) (ibid., 4)",
    "(Wu 2020; Adams 2018 (ibid., 4))",
    "(Wu 2020, unlike Adams (2018); ibid., 4)",
    "[Wu 2020; Adams 2018] (ibid., 4)",
  )
  expect converted("(Adams 2018) {written}", wildlife, ["entry 2: Ho, 2001"]).contains("[1, p. 4]")
}

test "only its own answer says which of several works it cites" {
  written = "(Adams 2018, 3; Lee 2020, 4)\n(ibid.)\n(ibid.)"
  (own, printed) = each(("keep", "(ibid.)"), ("entry 1", "[1]"), ("entry 3", "[2, p. 4]"))
  expect converted(written, wildlife, ["entry 3: Lee, 2020"])
    .contains("QUERY ambiguous line 2 entries 1,2,3: ibid.")
  expect converted(written, wildlife, ["entry 3: Lee, 2020", "line 2 {own}: ibid."])
    .starts_with("[1, p. 3; 2, p. 4]\n{printed}\n{printed}\n")
}

test "dashes, a span and a duplicate may leave its group with one work" {
  references: List<Text> = ["Weber, M. [1921–22] (1978a). Economy.", "———. (1921/1978b). Economy."]
  expect in_full("So (Weber 1978a; Weber 1978b: 4(b)).\n\nAnd again (ibid.).", references) == """
    So [1, p. 4(b)].

    And again [1, p. 4(b)].
    REF 1 Weber, M. [1921–22] (1978a). Economy.
    MERGED entry 2 into entry 1: Weber, M. (1921/1978b). Economy.
    DONE
    """
}

test "once it's answered after several works, others follow it" {
  written = """
    So (Adams 2018; Lee 2020, 45 n. 3).
    Then (ibid.).
    Then (ibid. 46 et seq.), and (ibid.).
    """
  expect converted(written, adams_and_lee, ["line 2 entry 4: ibid."]) == """
    So [1; 2, p. 45 n. 3].
    Then [2, p. 45 n. 3].
    Then [2, pp. 46 et seq.], and [2, pp. 46 et seq.].
    ANSWERED line 2 entry 4: ibid.
    ANSWERED line 3 entry 4: ibid., pp. 46 et seq.
    ANSWERED line 3 entry 4: ibid.
    """
}
