// What looks like a year may be a figure in the prose, as in "China (2020 patients)".
import ./helpers { converted, pick }

const listed: List<Text> = [
  "World Bank. (2019). Work.",
  "World Bank. (2020). Trade.",
  "China. (2020). Census.",
]

test "a year that runs on into a word stays, and is queried" {
  written = """
    Incomes rose (World Bank, 2020; 2019 prices), as did cases in China (2020 patients).
    It lasts in China (2020–present).
    It varies (see World Bank 2020, 2019 for data), and falls (as China 2020 shows).
    """
  expect converted(written, listed) == """
    Incomes rose (World Bank, [1]; 2019 prices), as did cases in China (2020 patients).
    It lasts in China (2020–present).
    It varies (see [1–2] for data), and falls (as [3] shows).
    QUERY missing line 1: World Bank, 2019
    QUERY missing line 1: China, 2020
    QUERY missing line 2: China, 2020
    """
}

test "that query can be answered" {
  written = "Cases rose in China (2020 patients).\nThey're counted in China (2020 edition)."
  answered: List<Text> = ["line 1 keep: China, 2020", "line 2 entry 1: China, 2020"]
  expect converted(written, listed[2..], answered) == """
    Cases rose in China (2020 patients).
    They're counted in China ([1] edition).
    ANSWERED line 1 keep: China, 2020
    ANSWERED line 2 entry 1: China, 2020
    """
}

// Their # is a date whose authors aren't directly before it in its brackets.
const settings: List<Text> = [
  "Lee (#)",
  "Lee's [#]",
  "(as Lee (#) says)",
  "Lee (2018, #)",
  "(Lee, 2018; #)",
  "(Lee 2018 and #; Wu 2021)",
  "(Wu 2021; Lee 2018, p. 4, #)",
  "(Kenya Lee 2018, #)",
]

fn works_of(date: Str) -> List<Text> {
  ["Lee, K. (2018). Moths.", "Wu, J. (2021). Bees.", "Lee, K. ({date}). Flies."]
}

type Letters = List<u8> where it.size <= 6

test "before any word in lower case, such a year is treated just as an unlisted one is" (
  letters: Letters,
  gap: u8,
  verdict: u8,
) {
  // The first letter keeps it from being a label, or a word such as "for".
  word = "z" + letters.map(letter => "{Char('a' + letter % 26)}").join("")
  gaps = [" ", "\n", "\u{a0}", "-", "–", "—", "--", " – "]
  for date in ["2020", "1867/2020"] {
    answered: List<Text> = match verdict % 3 {
      0 => []
      1 => ["keep: Lee, {date}"]
      else => ["entry 3: Lee, {date}"]
    }

    for setting in settings {
      written = setting.replace("#", "{date}{pick(gaps, gap)}{word}") + " (ibid.)"
      expect converted(written, works_of("2020"), answered)
        == converted(written, works_of("1999"), answered)
    }
  }
}

test "a unit, or a word that only starts like an exception, is such a word" {
  written = "Lee (2020 {each("km", "mL", "µg", "in-patients", "forms", "pages", "but no")})"
  expect converted(written, works_of("2020")) == "{written}\nQUERY missing line 1: Lee, 2020"
}

test "it's still a work before its pages, a mark, a capital or a word that leads on" {
  rest = each(
    " p. 4",
    " ch. 2",
    " ii:45",
    ", patients",
    " Edition",
    " and so on",
    " or so",
    " for data",
    " on ants",
    " in mice",
    " among others",
    "—see below",
    " cf. below",
    " passim",
  )
  for setting in settings[..7] {
    expect not converted(setting.replace("#", "2020{rest}"), works_of("2020")).contains("2020")
  }
}

test "a date with a letter or no year is no figure, and nor is one beside its authors" {
  (date, written, printed) = each(
    ("2020a", "Lee (2020a edition)", "Lee ([1] edition)"),
    ("n.d.", "Lee (n.d. edition)", "Lee ([1] edition)"),
    ("2020", "(Lee, 2020 edition)", "([1] edition)"),
    ("2020", "(Lee's 2020 edition)", "(Lee's [1] edition)"),
  )
  expect converted(written, works_of(date)) == printed
}
