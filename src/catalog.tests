import ./helpers { catalog_of }

fn works(texts: [Str]) -> List<Int> { catalog_of(texts).entries.map(entry => entry.work.entry) }

test "one work in two styles, or under two letters, is merged" {
  expect works([
    "Müller, J., & Lee, K. (2019a). Bees & wasps. Apis, 3, 1–9.",
    "Muller JA, Lee K. 2019b. Bees and Wasps. Apis 3:1-9",
  ]) == [0, 0]
}

test "a shared DOI merges entries that are worded differently" {
  expect works([
    "Lee, K. (2019). Bees. J. Apic. doi:10.1/a",
    "Lee, K. (2019). Bees. Journal of Apiculture. https://doi.org/10.1/A",
    "Lee, K. (2019). Bees. Journal of Apiculture.",
  ]) == [0, 0, 0]
}

test "the marks around a DOI aren't part of it" {
  link = each("(doi:10.1/a)", "<https://doi.org/10.1/a>.", "doi:10.1/a, accessed today")
  expect works(["Lee, K. (2019). Bees. doi:10.1/a", "Lee, K. (2019). Bees. {link}"]) == [0, 0]
}

test "a title is the same in any style, and without its subtitle" {
  other = each(
    "Lee, K. (2019, May 4). Bees: a study. J. Apic.",
    "Lee, K. (2019) ‘Bees: A Study’, Journal of Apiculture, 3.",
    "Lee, K. 2019. “Bees: A Study.” Journal of Apiculture 3.",
    "Lee K. 2019. Bees: a study [Internet]. J Apic.",
    "Lee K. 2019. Bees. A study. J Apic.",
  )
  expect works(["Lee, K. (2019). Bees: a study. doi:10.1/a", "{other} doi:10.1/a"]) == [0, 0]
}

expect works(["Lee (2019). Bees: food. doi:10.1/a", "Lee (2019). Bees: homes. doi:10.1/a"])
  == [0, 1]

test "different works stay apart" {
  other = each(
    "Lee, K. (2019). Bees. Part 2.",
    "Lee, K. (2020). Bees. Part 1.",
    "Lee, M. (2019). Bees. Part 1.",
    "Lee, K., & Wu, A. (2019). Bees. Part 1.",
  )
  expect works(["Lee, K. (2019). Bees. Part 1.", other]) == [0, 1]
}

test "works that only look alike stay apart" {
  (first, second) = each(
    (
      "Lee, K. (2019a). Ants. In L. Wu (Ed.), Insects (pp. 1-9). https://doi.org/10.1007/978-3",
      "Lee, K. (2019b). Bees. In L. Wu (Ed.), Insects (pp. 10-19). https://doi.org/10.1007/978-3",
    ),
    ("Lee (2019a). Ants. doi:10.1016/j. ant.1", "Lee (2019b). Bees. doi:10.1016/j. bee.2"),
    ("Lee (2019a). C++: A reference. Osborne.", "Lee (2019b). C#: A reference. Osborne."),
    ("Whitman, W. [1855] 1980. Leaves of Grass.", "Whitman, W. [1892] 1980. Leaves of Grass."),
  )
  expect works([first, second]) == [0, 1]
}

expect works(["Lee, K. (2019a).", "Lee, K. (2019b)."]) == [0, 1]

test "a vague entry doesn't join two different works" {
  expect works(["Lee (2019). Reply.", "Lee, K. (2019). Reply.", "Lee, M. (2019). Reply."])
    == [0, 0, 2]
  expect works(["Lee (2019). Reply.", "Lee (2019). Reply. 10.1/a", "Lee (2019). Reply. 10.1/b"])
    == [0, 0, 2]
}

test "a citation finds a merged work once, by either letter" {
  catalog = catalog_of(["Lee (2019a). Bees.", "Lee (2019b). Ants.", "Lee (2019c). Bees."])
  lee = Authors { names: [names.Name { surname: "lee" }] }
  expect catalog.find(lee, Date { year: "2019" }) == [Work { entry: 0 }, Work { entry: 1 }]
  expect catalog.find(lee, Date { year: "2019", letter: "c" }) == [Work { entry: 0 }]
  expect catalog.find(lee, Date { year: "2020" }).is_empty()
}

test "the list has quotas" {
  var catalog = Catalog()
  for i in 0..500 { _ = catalog.add("Lee (2019). Part {i}.") }
  expect catalog.add("Lee (2019). More.") fails OverQuota.namesakes
  for _ in 500..10_000 { _ = catalog.add("x") }
  expect catalog.add("x") fails OverQuota.references
}

test "names that dashes repeat count toward their quota" {
  var catalog = catalog_of(["L{"e".repeat(60_000)} (2019). Bees."])
  for _ in 0..16 { _ = catalog.add("--- (2019). Ants.") }
  expect catalog.add("--- (2019). Ants.") fails OverQuota.names
}
