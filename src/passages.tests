import ./helpers { catalog_of, converted, paper_of }

test "a stray bracket is given up on, but not in the middle of a later one" {
  var gatherer = Gatherer()
  nobody = Roster([])
  expect gatherer.add("( {"word ".repeat(13_000)}", nobody) == ""
  expect gatherer.add("{"word ".repeat(1000)} (Lee, 2019, p.", nobody) == ""
  expect gatherer.add("4) word", nobody).ends_with("p.\n4) word\n")
}

test "text that never has a break is refused" {
  var gatherer = Gatherer()
  nobody = Roster([])
  line = "Lee, ".repeat(13_000)
  for _ in 0..4 { expect gatherer.add(line, nobody) == "" }
  expect gatherer.add(line, nobody) fails OverQuota.passage
}

test "a line that ends with a year waits only if a cited reprint or series may run on from it" {
  var gatherer = Gatherer()
  (line, waits) = each(
    ("as Marx [1867]", true),
    ("by Lee et al. 1976", true),
    ("by Lee et al., 1867/", true),
    ("by Lee et al. 1976 [1867]", true),
    ("by Lee et al. 1976a, b, c, 1977,", true),
    ("by Lee et al. 1976a, b.", false),
    ("by Lee et al. 1976.", false),
    ("by Lee et al. 1976 in", false),
    ("by Lee et al. [3]", false),
    ("in 1975, 1976,", false),
    ("as Marx (1976)", false),
    ("in May 1976", false),
    ("1976", false),
  )
  expect gatherer.add(line, Roster([])).is_empty() == waits
}

expect converted("in part\nII (2019)") == "in part\nII (2019)\nQUERY authorless line 2: 2019"

test "authors of every form are read whole, wherever one line break falls" {
  references: List<Text> = [
    "hooks, b. (1994). Bees.",
    "King, M., Jr. (1963). Ants.",
    "St. John, P., de la Cruz, A., & Wu, L. (2019). Wasps.",
    "Centers for Disease Control (2020). Ticks.",
  ]
  (authors, year) = each(
    ("hooks", 1994),
    ("M. King, Jr.", 1963),
    ("King's", 1963),
    ("St. John, de la Cruz, and L. Wu", 2019),
    ("St. John and their co-workers", 2019),
    ("St. John and her colleagues'", 2019),
    ("St. John et. al.", 2019),
    ("the Centers for Disease Control", 2020),
  )
  line = "by {authors} ({year})"
  for at, byte in line.bytes {
    if byte != ' ' { continue }
    var manuscript = paper_of(references)
    output = manuscript.add_line(line[..at]) + manuscript.add_line(line[at + 1..])
    expect output.replace("\n", " ") == "by {authors} [1] "
  }
}
