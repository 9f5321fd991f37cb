// The lists that people.stet gives as the reasons for its special cases.

// Returns none if the byline is one organization's name.
fn surnames(byline: Str) -> Text? {
  (try read_people(tokens.split(byline), leader: none)).map(name => name.surname).join("; ")
}

test "two phrases are one inverted name, or two authors" {
  (byline, expected) = each(
    ("García M., J. A., & Lee, L.", "garcia m; lee"),
    ("VAN DAM, JA", "van dam"),
    ("Ó Gráda, CA", "o grada"),
    ("Wu, K., Smith JA, WHO, & Lee, L.", "wu; smith; who; lee"),
    ("Wu, K., LI X, WHO, & Lee, L.", "wu; li; who; lee"),
    ("Wu K, LI XY, WHO", "wu; li; who"),
    ("Wu, Ken, Lloyd Jones, A., and Li Ho", "wu; lloyd jones; ho"),
    ("Wu, K., Bank of England, WHO", "wu; bank of england; who"),
    ("Wu K, Smith, J, Lee L", "wu; smith; lee"),
    ("Wu K, Plato, WHO", "wu; plato; who"),
    ("Wu, K., Santos Silva Costa, JA", "wu; santos silva costa"),
    ("Wu, Ken, Smith, John", "wu; smith"),
    ("Wu, Ken, Li Ho, WHO", "wu; ho; who"),
    ("Wu, Ken, Li Ho, Plato", "wu; ho; plato"),
    ("Wu, Ken, and García Márquez, Gabriel", "wu; garcia marquez"),
    ("Wu, K., Plato, Lee, L.", "wu; plato; lee"),
    ("Wu, K., & Ana Lloyd Jones, Plato", "wu; ana lloyd jones; plato"),
    ("Wu, Ken, Li Ho, Plato, Bank of England", "wu; ho; plato; bank of england"),
  )
  expect surnames(byline) == expected
}

test "a list with words in lower case may still start with a person" {
  (byline, expected) = each(
    ("hooks, b.", "hooks"),
    ("do Carmo A, Wu K", "do carmo; wu"),
    ("Wu K, Bank of England", "wu; bank of england"),
    ("Wu, Ken, Wm. Smith, and bell hooks", "wu; smith; hooks"),
    ("Wu, Ken, Plato, and Bank of England", "wu; plato; bank of england"),
    ("Wu, Ken, and the ABC Group", "wu; the abc group"),
  )
  expect surnames(byline) == expected
}

test "an organization or a title isn't split into people" {
  byline = each(
    "Save the Children UK, Policy Unit",
    "US EPA, Office of Water",
    "Canada, Parliament, House of Commons",
    "Wu, Ken. Ants and wild bees",
    "Wu K, Lee L. Ants and bees",
  )
  expect surnames(byline) is none
}
