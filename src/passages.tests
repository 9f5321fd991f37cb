test "a stray bracket is given up on, but not in the middle of a later one" {
  var gatherer = Gatherer()
  nobody = Roster([])
  expect gatherer.add("( {"word ".repeat(13_000)}", nobody) == ""
  expect gatherer.add("{"word ".repeat(1000)} (Lee, 2019, p.", nobody) == ""
  expect gatherer.add("4) word", nobody).ends_with("p.\n4) word\n")
}

test "text that never has a break is refused" {
  var gatherer = Gatherer()
  nobody = Roster([])
  line = "Lee, ".repeat(13_000)
  for _ in 0..4 { expect gatherer.add(line, nobody) == "" }
  expect gatherer.add(line, nobody) fails OverQuota.passage
}
