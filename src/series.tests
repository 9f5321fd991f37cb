// Several works by the same authors, of which only the first has their names.
import ./helpers { answer }

const listed: List<Text> = [
  "Lee, K., Wu, L., & Ho, P. (2019a). Ants.",
  "Lee, K., Wu, L., & Ho, P. (2019b). Bees.",
  "Lee, K., Wu, L., & Ho, P. (2019c). Flies.",
  "Lee, K., Wu, L., & Ho, P. (2020). Gnats.",
  "Lee, K., Wu, L., & Ho, P. (2021). Moths.",
]

test "a later work isn't left behind without a number or a query" {
  (written, expected) = each(
    ("(see Lee et al. 2019a, b for a review)", "(see [1–2] for a review)"),
    ("(Lee et al. 2019a, b in mice)", "([1–2] in mice)"),
    ("(Lee et al. 2020; see also 2021, p. 4)", "([1]; see also [2, p. 4])"),
    ("Lee et al. (see 2020)", "Lee et al. (see 2020)\nQUERY authorless line 1: 2020"),
    ("(Lee et al. 2019a–c)", "(Lee et al. 2019a–c)\nQUERY missing line 1: Lee et al., 2019a–c"),
    ("Lee et al. 2020–21", "Lee et al. 2020–21\nQUERY missing line 1: Lee et al., 2020–21"),
  )
  expect answer(written, listed) == expected
}
