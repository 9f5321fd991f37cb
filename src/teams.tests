// A citation's authors are read whole, or the last of them would pass for another work's.
import ./helpers { answer }

const listed: List<Text> = [
  "Jones, A. (2019). Ants.",
  "Lloyd-Jones, P. (2019). Bees.",
  "Smith, J., & Jones, A. (2019). Wasps.",
]

test "a citation doesn't get the number of a work by its last author alone" {
  (written, expected) = each(
    ("(Lloyd-\nJones 2019)", "[2]"),
    ("Lloyd–Jones (2019)", "Lloyd–Jones [2]"),
    ("(Smith/Jones 2019)", "[2]"),
    ("(Smith and A Jones, 2019)", "[2]"),
    (
      "(Brown, B., & Jones, A., 2019)",
      "(Brown, B., & Jones, A., 2019)\nQUERY missing line 1: Brown, B., & Jones, A., 2019",
    ),
  )
  expect answer("(Jones 2019) {written}", listed) == "[1] {expected}"
}
