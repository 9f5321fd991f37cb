// Papers that are sent again with answers to their queries.
import ./helpers { adams_and_lee, converted, in_full, insects, wildlife }
import ./quotas { OverQuota }

// Returns the converted lines and then the report, without its uncited entries.
fn rerun(answered: [Text], written: Str) -> Text {
  replies = in_full(written, wildlife, answered)
  replies.lines().filter(reply => not reply.starts_with("QUERY uncited")).join("\n")
}

test "several answers cover one query" {
  expect rerun(
    [
      "line 2 entry 3: Lee, 2020",
      "entry 3: Lee, 2020, p. 9",
      "entry 3: Lee, 2020",
      "entry 2: Lee, 2020",
    ],
    "Moths (Lee, 2020).\nFlies (Lee, 2020).\nBoth (Lee, 2020, p. 4; Lee, 2020, p. 9).",
  ) == """
    Moths [1].
    Flies [2].
    Both [1, p. 4; 2, p. 9].
    REF 1 Lee, K. (2020a). Moths.
    REF 2 Lee, K. (2020b). Flies.
    ANSWERED line 1 entry 2: Lee, 2020
    ANSWERED line 2 entry 3: Lee, 2020
    ANSWERED line 3 entry 2: Lee, 2020, p. 4
    ANSWERED line 3 entry 3: Lee, 2020, p. 9
    MERGED entry 6 into entry 1: Adams B. 2018. Ants.
    QUERY unreadable entry 7: Wildlife and Countryside Act, chapter 69.
    QUERY unused answer 3: Lee, 2020
    DONE
    """
}

test "what's kept stays as written" {
  expect rerun(
    ["keep: [1, 5]", "line 1 keep: IL, 2010", "keep: Piaget, 1936", "line 1 entry 8: [3]"],
    "On [1, 5] (SPSS, Chicago, IL, 2010), as in [3] (Piaget, 1936, as cited in Adams, 2018).",
  ) == """
    On [1, 5] (SPSS, Chicago, IL, 2010), as in [3] (Piaget, 1936, as cited in [1]).
    REF 1 Adams, B. (2018). Ants.
    ANSWERED line 1 keep: [1, 5]
    ANSWERED line 1 keep: IL, 2010
    QUERY numbered line 1: [3]
    ANSWERED line 1 keep: Piaget, 1936
    MERGED entry 6 into entry 1: Adams B. 2018. Ants.
    QUERY unreadable entry 7: Wildlife and Countryside Act, chapter 69.
    QUERY unused answer 4: [3]
    DONE
    """
}

test "a date with no author takes an entry only for a given line" {
  written = """
    It is "so" (2018, p. 7).
    It was later (2018) denied (World Health Organization [WHO], 2019).
    """
  expect rerun(["entry 1: 2018", "line 1 entry 1: 2018", "line 2 entry 4: 2019"], written) == """
    It is "so" [1, p. 7].
    It was later (2018) denied (World Health Organization [WHO], [2]).
    REF 1 Adams, B. (2018). Ants.
    REF 2 World Health Organization. (2019). Report.
    ANSWERED line 1 entry 1: 2018, p. 7
    QUERY authorless line 2: 2018
    ANSWERED line 2 entry 4: 2019
    MERGED entry 6 into entry 1: Adams B. 2018. Ants.
    QUERY unreadable entry 7: Wildlife and Countryside Act, chapter 69.
    QUERY unused answer 1: 2018
    DONE
    """
}

test "which names stay" {
  expect rerun(
    [
      "entry 5: Kenya Ministry of Health, 2017",
      "entry 5: Health, 2017",
      "entry 9: Wu, 2021",
      "entry 8: Woo, 2020",
    ],
    "So (Kenya Ministry of Health, 2017), (Dept. of Health, 2017), (John Wu, 2020, 2021) and "
      + "(see Woo, 2020).",
  ) == """
    So [1], (Dept. of Health, [1]), (John Wu, [2–3]) and (see [2]).
    REF 1 Ministry of Health. (2017). Survey.
    REF 2 Wu, J. (2020). Bees.
    REF 3 Wu, J. (2022). Hives.
    ANSWERED line 1 entry 5: Kenya Ministry of Health, 2017
    ANSWERED line 1 entry 5: Health, 2017
    ANSWERED line 1 entry 9: Wu, 2021
    ANSWERED line 1 entry 8: Woo, 2020
    MERGED entry 6 into entry 1: Adams B. 2018. Ants.
    QUERY unreadable entry 7: Wildlife and Countryside Act, chapter 69.
    DONE
    """
}

test "merged and unreadable entries, and a citation that had no query" {
  expect rerun(
    [
      "entry 6: Adam, 2018",
      "entry 7: Wildlife Act, 1981",
      "entry 9: Wu, 2021",
      "entry 2: Adams, 2018",
    ],
    "So (Adam, 2018), by law (Wildlife Act, 1981), and again (Adams, 2018; Wu, 2020, 2021).",
  ) == """
    So [1], by law [2], and again [1, 3–4].
    REF 1 Adams, B. (2018). Ants.
    REF 2 Wildlife and Countryside Act, chapter 69.
    REF 3 Wu, J. (2020). Bees.
    REF 4 Wu, J. (2022). Hives.
    ANSWERED line 1 entry 6: Adam, 2018
    ANSWERED line 1 entry 7: Wildlife Act, 1981
    ANSWERED line 1 entry 9: Wu, 2021
    MERGED entry 6 into entry 1: Adams B. 2018. Ants.
    QUERY unused answer 4: Adams, 2018
    DONE
    """
}

// An entry's number comes back as it was sent.
expect converted("Woo (2020)", insects, ["line 01 entry 003: Woo, 2020"])
  == "Woo [1]\nANSWERED line 1 entry 003: Woo, 2020"

// Answering one date of a refused citation leaves the other's query as it was.
expect converted("(Sam Park et al. 2019a, 2020)", insects, ["entry 5: Sam Park et al., 2019a"])
  == """
    (Sam Park et al. [1], 2020)
    ANSWERED line 1 entry 5: Sam Park et al., 2019a
    QUERY missing line 1: Sam Park et al., 2020
    """

// A wrapped citation goes by its query's line, which is where its names start.
expect converted("As Woo\n(2020)", insects, ["line 1 entry 3: Woo, 2020", "line 2 keep: Woo, 2020"])
  == "As Woo\n[1]\nANSWERED line 1 entry 3: Woo, 2020\nQUERY unused answer 2: Woo, 2020"

test "an answered span gives way as a whole, and its pages stay" {
  (written, quoted) = each(("1939–45", "1939–45"), ("2018 - 70001", "2018–70001"))
  expect converted("(Lee {written}, p. 4)", insects, ["entry 1: Lee, {quoted}"])
    == "[1, p. 4]\nANSWERED line 1 entry 1: Lee, {quoted}, p. 4"
}

test "answered queries count toward the quotas" {
  (name, count) = each(("Ho".text(), 10_001), ("H{"o".repeat(50_000)}", 100))
  expect rerun(
    ["{each("keep", "entry 1")}: {name}, 2000"],
    "({name}{",2000".repeat(count)})",
  ) fails OverQuota.queries
}

// Names with their years, of which one is missing, one ambiguous and one refused.
const doubted: List<(Text, Text)> = [
  ("Ministry of Health", "2018"),
  ("Park et al.", "2019"),
  ("Kenya Ministry of Health", "2017"),
]

fn answered_after(lead: Str, names: Str, year: Str) -> Text {
  converted("Said ({lead}{names}, {year})", insects, ["entry 1: {names}, {year}"]).cut('\n').0
}

test "answered names go if the word before them is a signal, or is set off" {
  lead = each(
    "",
    "see ",
    "SEE ",
    "but see Also ",
    "e.g. ",
    "E.g. ",
    "see e.g ",
    "cf.e.g. ",
    "Cf. ",
    "cf ",
    "e.g., ",
    "data, ",
    "source: ",
    "data; ",
    `"so," `,
  )
  (names, year) = each(doubted)
  expect answered_after(lead, names, year)
    == if lead == "" { "Said [1]" } else { "Said ({lead}[1])" }
}

test "answered names stay after any other word" {
  lead = each(
    "in ",
    "Dept. of ",
    "dept. ",
    "i.e. ",
    "esp. ",
    "g. ",
    "the ",
    "see the ",
    "oversee ",
    "region's ",
    "area 51 ",
    "ex- ",
    "data—",
    `"so" `,
    "[WHO] ",
    "(new) ",
    "data; and ",
    "data; & ",
  )
  (names, year) = each(doubted)
  expect answered_after(lead, names, year) == "Said ({lead}{names}, [1])"
}

test "answered names stay after words and initials that their query left out" {
  lead = each("Kenya ", "Kenya's ", "Dept. ", "E. G. ", "J.E.G. ")
  expect answered_after(lead, "Ministry of Health", "2018")
    == "Said ({lead}Ministry of Health, [1])"
}

expect answered_after("E.G. ", "Ministry of Health", "2018") == "Said (E.G. [1])"

test "answered authors stay if the sentence or another date needs them" {
  (written, expected) = each(
    ("Woo (2020, for a review)", "Woo [1] (for a review)"),
    ("(Woo, 2020, 2021)", "(Woo, [1], 2021)"),
    ("(Woo, 2022, 2020)", "(Woo, 2022, [1])"),
    ("(Woo's 2020)", "(Woo's [1])"),
    ("by Woo et al. 2020 too", "by Woo et al. [1] too"),
    ("(see 2020)", "(see [1])"),
    ("(see, 2020)", "(see, [1])"),
    (`("so," 2020: 4)`, `("so," [1, p. 4])`),
  )
  quotations = ["Woo, 2020", "Woo's, 2020", "Woo et al., 2020", "2020"]
  answered = quotations.map(quoted => "line 1 entry 3: {quoted}") + ["keep: Woo, 2021"]
  expect converted(written, insects, answered).cut('\n').0 == expected
}

test "words such as \"see\" count in some places only" {
  written =
    "So (Viz. Adams 2018), (Viz. Adam 2018), (Lee 2020, especially 2021) and (especially ibid.)."
  expect converted(written, adams_and_lee, ["entry 1: Adam, 2018"]) == """
    So (Viz. [1]), (Viz. Adam [1]), ([2], especially [3]) and (especially ibid.).
    ANSWERED line 1 entry 1: Adam, 2018
    """
}
