// Where a citation's pages end, and a remark starts.
import ./helpers { answer }

test "a list or a range isn't cut in two by the closing bracket" {
  (written, expected) = each(
    ("(see Marx 1976, pp. 4, 9 for data)", "(see [1, pp. 4, 9] for data)"),
    ("(See Marx 1976, pp. 4 and 9.)", "(See [1, pp. 4 and 9].)"),
    ("(Marx 1976, pp. 4 and 9 respectively)", "([1, pp. 4 and 9] respectively)"),
    ("(Marx 1976, pp. 4 to 7)", "[1, pp. 4 to 7]"),
    ("(Marx 1976, 1,234 patients)", "([1], 1,234 patients)"),
    ("(Marx 1976, 12, 15 and 18 months)", "([1], 12, 15 and 18 months)"),
  )
  expect answer(written) == expected
}
