test "numbers follow first mention" {
  var numbering = Numbering()
  expect [7, 3, 7, 0, 3].map(entry => numbering.mention(Work { entry })) == [1, 2, 1, 3, 2]
}
