// A listed name may be just the end of the name that was written.
import ./helpers { converted, insects, pick_each }

expect converted(
  "So (Kenya Ministry of Health, 2017), (Jane Smith 2019, 4) and (John Wu, 2020; Lee, 2018).",
  insects,
) == """
  So (Kenya Ministry of Health, 2017), (Jane Smith 2019, 4) and (John Wu, 2020; [1]).
  QUERY missing line 1: Kenya Ministry of Health, 2017
  QUERY missing line 1: Jane Smith, 2019, p. 4
  QUERY missing line 1: John Wu, 2020
  """

expect converted(
  "So (John Smith 2019), (J. Wu, 2020), (See Lee 2018) and (Source: Ministry of Health, 2017), "
    + "says John Wu (2020).",
  insects,
) == "So [1], [2], (See [3]) and (Source: [4]), says John Wu [2]."

const listed: List<Text> = insects + ["Adams (2019). Ants."]

// Each name with its year.
const cited: List<(Text, Text)> = [
  ("Ministry of Health", "2017"),
  ("Adams", "2019"),
  ("Smith", "2019"),
  ("John Smith", "2019"),
  ("Wu", "2020"),
  ("J. Wu", "2020"),
  ("Wu, J.", "2020"),
  ("Wu J", "2020"),
]

// Their J fits every one of those names, so that no initial rules the work out.
const first_halves: List<Text> = [
  "Jane", "Japan", "J.", "J", "J.-P.", "J. A", "J.K.", "Jean-Paul", "Jean–Paul", "JAXA", "Jas.",
  "Japan's", "Jones’", "J20", "JN-1",
]

type Halves = List<u8> where 1 <= it.size <= 3

test "a number never replaces just the end of a name" (halves: Halves, is_wrapped: Bool) {
  half = pick_each(first_halves, halves).join(" ")
  space = if is_wrapped { "\n" } else { " " }
  are_initials = half.words().all(word => word is "J." | "J" | "J.-P." | "J.K.")
  for (name, year) in cited {
    written = "{half}{space}{name}, {year}, p. 4"

    // Initials that agree with the list's are part of the name, and go with it.
    if are_initials and (name.ends_with("Smith") or name.ends_with("Wu")) {
      expect converted("({written})", listed) == "[1, p. 4]"
      continue
    }

    for (before, after) in [
      ("(#) (Lee 2018)", "(#) [1]"),
      ("(See #; Lee 2018)", "(See #; [1])"),
      ("[as in the # survey]", "[as in the # survey]"),
    ] {
      expect converted(before.replace("#", written), listed)
        == "{after.replace("#", written)}\nQUERY missing line 1: {half} {name}, {year}, p. 4"
    }
  }
}

test "a word that's never a name, or is set off from it, doesn't hold up the number" {
  lead = each(
    "See",
    "Cf.",
    "E.g.",
    "Esp.",
    "In",
    "See also",
    "Kenya,",
    "Source:",
    "Kenya;",
    "Table 2",
    "data",
  )
  (name, year) = each(cited)
  expect converted("({lead} {name}, {year})", listed) == "({lead} [1])"
}

test "authors who stay in the text are read without the words before them" {
  (written, expected) = each(
    ("Kenya Ministry of Health (2017)", "Kenya Ministry of Health [1]"),
    ("by Sam Park et al. 2020 too", "by Sam Park et al. [1] too"),
    ("(unlike John Wu's 2020 study)", "(unlike John Wu's [1] study)"),
    ("(John Wu, 2020, 2021)", "(John Wu, [1], 2021)\nQUERY missing line 1: Wu, 2021"),
    (
      "(Sam Park et al. 2019)",
      "(Sam Park et al. 2019)\nQUERY ambiguous line 1 entries 5,6: Park et al., 2019",
    ),
  )
  expect converted(written, listed) == expected
}

expect converted("(Sam Park et al. 2019a, b)", listed) == """
  (Sam Park et al. 2019a, b)
  QUERY missing line 1: Sam Park et al., 2019a
  QUERY missing line 1: Sam Park et al., 2019b
  """

// README.md gives this as a limit.
expect converted("(University of Washington, 2019)", ["Washington, G. (2019). Cherries."])
  == "(University of [1])"
