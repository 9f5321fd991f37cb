// Several works by the same authors, of which only the first has their names.
import ./helpers { Width, adams_and_lee, converted, insects, pick, wrap }

const listed: List<Text> = [
  "Lee, K., Wu, L., & Ho, P. (2019a). Ants.",
  "Lee, K., Wu, L., & Ho, P. (2019b). Bees.",
  "Lee, K., Wu, L., & Ho, P. (2019c). Flies.",
  "Lee, K., Wu, L., & Ho, P. (2020). Gnats.",
  "Lee, K., Wu, L., & Ho, P. (2021). Moths.",
]

test "a later work isn't left behind without a number or a query" {
  (written, expected) = each(
    ("(see Lee et al. 2019a, b for a review)", "(see [1–2] for a review)"),
    ("(Lee et al. 2019a, b in mice)", "([1–2] in mice)"),
    ("(Lee et al. 2020; see also 2021, p. 4)", "([1]; see also [2, p. 4])"),
    ("Lee et al. (see 2020)", "Lee et al. (see 2020)\nQUERY authorless line 1: 2020"),
    ("(Lee et al. 2019a–c)", "(Lee et al. 2019a–c)\nQUERY missing line 1: Lee et al., 2019a–c"),
    ("Lee et al. 2020–21", "Lee et al. 2020–21\nQUERY missing line 1: Lee et al., 2020–21"),
  )
  expect converted(written, listed) == expected
}

const leads: List<Text> = [
  ", ", ",", "; ", " and ", ", and ", " or ", "; see ", "; see also ", "; cf. ", ", esp. ",
  "; but see, e.g., ",
]

const endings: List<Text> = [")", ".)", " for a review)", " p. 4)", ", p. 4)", ": 4)"]

test "each work of a series gets its number, whatever leads to it or follows it" (
  lead: u8,
  ending: u8,
) {
  between = pick(leads, lead)
  last = pick(endings, ending)
  for (first, later) in [("2020", "2021"), ("2019a", "2019c"), ("2019a", "b"), ("2019a", "c")] {
    for opening in ["(Lee et al. ", "Lee et al. ("] {
      output = converted("{opening}{first}{between}{later}{last}", listed)
      expect ["[1–2]", "[2]", "2, p. 4]"].any(number => output.contains(number))
      expect not output.contains("QUERY")
    }
  }
}

const ties: List<Text> = ["-", "–", "/", "-\n", "–\n", "/\n"]

test "a date that spans several works is left whole, and queried" (tie: u8) {
  for (first, last) in [("2019a", "c"), ("2020", "21"), ("2019a", "20")] {
    date = "{first}{pick(ties, tie)}{last}"
    for outline in ["(Lee et al. #)", "Lee et al. (#)", "by Lee et al. # too"] {
      written = outline.replace("#", date)
      expect converted(written, listed).starts_with("{written}\nQUERY missing line 1: Lee et al., ")
    }
  }
}

test "other letters and years aren't works" {
  remark = each(
    ", a note on this",
    ", n = 30",
    ", b = 0.5",
    ", p < .05",
    ", e.g. ants",
    ", t test",
    ", c value",
    ", c. ten",
    "; see also 2021 census",
    ", esp. 1201–1204",
  )
  expect converted("(Lee et al. 2019b{remark})", listed) == "([1]{remark})"
}

expect converted("by Lee et al. 2020—12 of them", listed) == "by Lee et al. [1]—12 of them"
expect converted("(Lee et al. 2020; See 2021)", listed + ["See, K. (2021). Ticks."]) == "[1–2]"

expect converted(
  "Shown by Park et al. 2019a, b. Doubted by Park et al. 2020, 2021. "
    + "In Park et al. 2020, 2000 patients died (Park et al. 2019ab).",
  insects,
)
  == "Shown by Park et al. [1–2]. Doubted by Park et al. [3], 2021. "
    + "In Park et al. [3], 2000 patients died (Park et al. 2019ab).\n"
    + "QUERY missing line 1: Park et al., 2021\nQUERY missing line 1: Park et al., 2019ab"

// Each date as it follows 2019a or a later letter, and as a query quotes it if it isn't listed.
const later_dates: List<(Text, Text?)> = [
  ("b", none),
  ("c", none),
  ("d", "2019d"),
  ("2020", none),
  ("2022", "2022"),
  ("[1867] 2021", none),
  ("1867 / 2023", "1867/2023"),
  ("2020– 21", "2020–21"),
  ("2019ab", "2019ab"),
  ("in press", "in press"),
]

test "outside brackets, a series is read whole just if a period follows, wherever lines break" (
  are_cited: [Bool; 10],
  is_spaced: Bool,
  width: Width,
) {
  comma = if is_spaced { " , " } else { ", " }
  var later = "", printed = "", quotes = List<Text>(), first = 1, last = 1
  for at, (date, quote) in later_dates {
    if not are_cited[at] { continue }
    later.add("{comma}{date}")
    if quote is some(missing) {
      printed.add("{range(first, last, comma)}{date}{comma}")
      quotes.push(" Lee et al., {missing}")
      first = last + 1
    } else {
      last += 1
    }
  }

  whole = "{printed}{range(first, last, comma)}".trim_suffix(comma).text()
  for (ending, is_period) in [
    (".", true),
    (". We saw 45, on p. 4.", true),
    (" too.", false),
    ("; so", false),
    (" .", false),
  ] {
    written = wrap("Lee et al. 2019a{later}{ending}", width)
    expected = if is_period {
      ["Lee et al. {whole}{ending}"] + quotes
    } else {
      ["Lee et al. [1]{later}{ending}"]
    }

    expect converted(written, listed).replace("\n", " ") == expected.join(" QUERY missing line 1:")
  }
}

fn range(first: Int, last: Int, comma: Str) -> Text {
  if first > last {
    ""
  } else if first == last {
    "[{first}]{comma}"
  } else {
    "[{first}–{last}]{comma}"
  }
}

test "the period of an abbreviation or a decimal doesn't end a series" {
  rest = each(
    "e.g. in ants",
    "i.e. ants",
    "p. 4",
    "p. xii",
    "b, p. 4",
    "n. 3",
    "v. 2",
    "c. 1900",
    "c.\n1900",
    "c.1900",
    "B. Wu says",
    "2020.5 mg",
  )
  expect converted("by Lee et al. 2019a, {rest}", listed) == "by Lee et al. [1], {rest}"
}

expect converted("by Lee et al. 2019a, b, c. 20 died.", listed) == "by Lee et al. [1–3]. 20 died."

test "letters that are run together are one date" {
  date = each("2019ab", "2019bc", "2019ac", "2019abc", "1867/2019ab")
  written = each("(Lee et al. #)", "Lee et al. (#)", "by Lee et al. # too").replace("#", date)
  expect converted(written, listed) == "{written}\nQUERY missing line 1: Lee et al., {date}"
}

test "a unit or an era isn't a year's letters" {
  number = each("1500mg", "1200bp", "1500km", "1001st", "1200ff", "1200BC", "1066AD")
  expect converted("({number}) (Lee et al. 2020, {number})", listed)
    == "({number}) [1, p. {number}]"
}

test "some words may follow a letter, but not a year" {
  written = "So (Lee 2019a, b respectively) and (Lee 2020, 2021 respectively)."
  expect converted(written, adams_and_lee) == """
    So ([1–2] respectively) and (Lee [3], 2021 respectively).
    QUERY missing line 1: Lee, 2021
    """
}
