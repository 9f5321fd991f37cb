// What looks like a year may be a figure in the prose, as in "China (2020 patients)".
import ./helpers { answer }

const listed: List<Text> = [
  "World Bank. (2019). Work.",
  "World Bank. (2020). Trade.",
  "China. (2020). Census.",
]

test "a year that runs on into a word stays, and is queried" {
  written = """
    Incomes rose (World Bank, 2020; 2019 prices), as did cases in China (2020 patients).
    It lasts in China (2020–present).
    It varies (see World Bank 2020, 2019 for data), and falls (as China 2020 shows).
    """
  expect answer(written, listed) == """
    Incomes rose (World Bank, [1]; 2019 prices), as did cases in China (2020 patients).
    It lasts in China (2020–present).
    It varies (see [1–2] for data), and falls (as [3] shows).
    QUERY missing line 1: World Bank, 2019
    QUERY missing line 1: China, 2020
    QUERY missing line 2: China, 2020
    """
}

test "that query can be answered" {
  written = "Cases rose in China (2020 patients).\nThey're counted in China (2020 edition)."
  answered: List<Text> = ["line 1 keep: China, 2020", "line 2 entry 1: China, 2020"]
  expect answer(written, listed[2..], answered) == """
    Cases rose in China (2020 patients).
    They're counted in China ([1] edition).
    ANSWERED line 1 keep: China, 2020
    ANSWERED line 2 entry 1: China, 2020
    """
}
