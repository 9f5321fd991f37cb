import ./helpers { catalog_of }

fn sample() -> Paper {
  Paper(catalog_of([
    "Adams, B. (2018). Ants.",
    "Adams, B. (2019). Bees.",
    "Lee, K. (2020a). Moths.",
    "Lee, K. (2020b). Flies.",
    "Smith, J., Jones, K., & Wu, L. (2019). Wasps.",
    "Smith, J., Park, M., & Wu, L. (2019). Gnats.",
    "Wu, L., Park, M., & Lee, K. (2021). Ticks.",
    "Adams B. 2018. Ants.",
  ]))
}

fn converted(passage: Str) -> Text {
  var paper = sample()
  paper.convert(passage)
}

test "citations become numbers" {
  (before, after) = each(
    ("Bees dance (Adams, 2019).", "Bees dance [1]."),
    ("Wu et al.'s (2021) ticks (Wu, Park, & Lee 2021)", "Wu et al.'s [1] ticks [1]"),
    ("(Adams, 2018, 2019; Lee, 2020a, b) (Lee 2020b, Adams 2018)", "[1–4] [1, 4]"),
    ("(see Adams, 2018; Lee, 2020a, for a review)", "(see [1–2], for a review)"),
    ("(compare Adams, 2018 and Lee, 2020a)", "(compare [1] and [2])"),
    ("Adams (2018; but see Lee, 2020a)", "Adams [1] (but see [2])"),
    ("(as Adams [2018] says) [Adams, 2019]", "(as Adams [1] says) [2]"),
    ("as in Wu et al. 2021, p. 4", "as in Wu et al. [1], p. 4"),
    ("(unlike Adams's 2018 study)", "(unlike Adams's [1] study)"),
    ("(unlike Adams' 2018 study)", "(unlike Adams' [1] study)"),
    ("(unlike the Adams 2018 study)", "(unlike the Adams [1] study)"),
    ("[Adams, 2018; Lee, 2020a] in 45 hives", "[1–2] in 45 hives"),
  )
  expect converted(before) == after
}

test "a citation that fits two works or none stays as written, and takes no number" {
  (before, after) = each(
    ("(Lee,  2020) (Adams, 2018)", "(Lee,  2020) [1]"),
    (
      "Smith et al. (2019), Smith, Park, et al. (2019)",
      "Smith et al. (2019), Smith, Park, et al. [1]",
    ),
    ("(Adams, 2018; Lee, 2020; Adams, 2019)", "([1]; Lee, 2020; [2])"),
    ("Brown and Adams (2018)", "Brown and Adams (2018)"),
    ("(Adams, 2017, 2018)", "(Adams, 2017, [1])"),
    ("Adams (2018, 2022)", "Adams [1] (2022)"),
  )
  expect converted(before) == after
}

test "pages stay with their work" {
  (before, after) = each(
    ("Adams (2018: 45)", "Adams [1, p. 45]"),
    ("(Adams, 2018, p. 4, 2019; Lee, 2020a)", "[1, p. 4; 2–3]"),
    ("(Adams, 2018, pp. xi-xiv, 2019)", "[1, pp. xi-xiv; 2]"),
    ("(Adams, 2018, pp. xi–xiv, 2019)", "[1, pp. xi–xiv; 2]"),
    ("(Adams, 2018, pp. 1201–1204, 2019, p. 7)", "[1, pp. 1201–1204; 2, p. 7]"),
    ("(Adams, 2018, x)", "[1, p. x]"),
    ("(Adams, 2018, p. 4; Adams, 2018, p. 9)", "[1, p. 4; 1, p. 9]"),
    ("(Lee, 2020a, b, pp. 3–4)", "[1; 2, pp. 3–4]"),
    ("(Lee, 2020a; Adams, 2018, esp. slide 4)", "([1]; [2], esp. slide 4)"),
    ("(Lee, 2020, p. 4)", "(Lee, 2020, p. 4)"),
    ("(Lee, 2020a, b, c)", "(Lee, [1–2], c)"),
  )
  expect converted(before) == after
}

test "the report follows first mention, and queries give their lines" {
  var paper = sample()
  _ = paper.convert("(Adams, 2019)\n(Lee, 2020)\n")
  _ = paper.convert("(Adams, 2018, 2019)\nso Brown &  Wu (2001) and others say (1999)\n")
  report = paper.report()
  expect report.references == ["Adams, B. (2019). Bees.", "Adams, B. (2018). Ants."]
  expect report.queries == [
    Query {
      line: 2,
      citation: "Lee, 2020",
      doubt: :ambiguous([Work { entry: 2 }, Work { entry: 3 }]),
    },
    Query { line: 4, citation: "Brown & Wu, 2001", doubt: :missing },
    Query { line: 4, citation: "1999", doubt: :authorless },
  ]
  expect report.omitted.map(omitted => omitted.entry) == [2, 3, 4, 5, 6, 7]
}

test "queries have quotas" {
  var paper = sample()
  _ = paper.convert("(Ho, 2000)".repeat(10_000))
  expect paper.convert("(Ho, 2000)") fails OverQuota.queries
  expect converted("(H{"o".repeat(50_000)}{", 2000".repeat(100)})") fails OverQuota.queries
}

test "a word before an organization's name isn't taken for a given name and dropped" {
  var paper = Paper(catalog_of(["World Bank (2020). Honey."]))
  expect paper.convert("(Source World Bank, 2020)") == "(Source World Bank, 2020)"
}

test "a word that only starts like an author's given name stays in the text" {
  var paper = Paper(catalog_of(["Wu, J. (2020). Bees of Japan.", "Lee, Karen. 2019. Ants."]))
  expect paper.convert("(Japan Wu, 2020) (Korea Lee 2019) (Karen Lee 2019) (J. Wu, 2020)")
    == "(Japan Wu, 2020) (Korea Lee 2019) [1] [2]"
}

test "a page after a semicolon can't be taken for another work's number" {
  (before, after) = each(
    ("(Adams, 2018, p. 4; Lee, 2020a)", "[1, p. 4; 2]"),
    ("(Adams, 2018, p. 4; 2)", "[1, p. 4, 2]"),
    ("(Adams, 2018: 4–5; 7–9; Lee, 2020a)", "[1, pp. 4–5, 7–9; 2]"),
    ("(Adams, 2018, 2:45; 3:10; 12)", "[1, at 2:45, 3:10, 12]"),
    ("(Adams, 2018, 2:45; 3:10)", "[1, at 2:45; 3:10]"),
    ("(Adams, 2018, pp. 4; xii; S2)", "[1, pp. 4; xii; S2]"),
  )
  expect converted(before) == after
}
