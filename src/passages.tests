test "a stray bracket is given up on, but not in the middle of a later one" {
  var gatherer = Gatherer()
  nobody = Roster([])
  expect gatherer.add("( {"word ".repeat(13_000)}", nobody) == ""
  expect gatherer.add("{"word ".repeat(1000)} (Lee, 2019, p.", nobody) == ""
  expect gatherer.add("4) word", nobody).ends_with("p.\n4) word\n")
}

test "text that never has a break is refused" {
  var gatherer = Gatherer()
  nobody = Roster([])
  line = "Lee, ".repeat(13_000)
  for _ in 0..4 { expect gatherer.add(line, nobody) == "" }
  expect gatherer.add(line, nobody) fails OverQuota.passage
}

test "a line that ends with a year waits only if a cited reprint may run on from it" {
  var gatherer = Gatherer()
  (line, waits) = each(
    ("as Marx [1867]", true),
    ("by Lee et al. 1976", true),
    ("by Lee et al., 1867/", true),
    ("by Lee et al. 1976 [1867]", false),
    ("as Marx (1976)", false),
    ("in May 1976", false),
    ("1976", false),
  )
  expect gatherer.add(line, Roster([])).is_empty() == waits
}
