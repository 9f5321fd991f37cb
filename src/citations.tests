import ./helpers { catalog_of }

fn summary(citation: Citation) -> Text {
  surnames = citation.authors.names.map(name => name.surname).join("+")
  "{surnames}({citation.mentions.map(mention => "{mention.cue}").join(" ")})"
}

fn cited(text: Str) -> Text {
  listed = catalog_of(["Smith, J. (2019).", "March, J. (1991)."])
  find(tokens.split(text), Roster(listed.entries)).map(summary).join(" ")
}

expect cited("(Smith, 2019; Brown & Lee 2020, Wu, n.d.)") == "smith(2019) brown+lee(2020) wu(n.d.)"

expect cited("Smith (2018, 2019a,b; in press) and Lee (2020)")
  == "smith(2018 2019a 2019b in press) lee(2020)"

expect cited("Smith (2017, 2018, and 2019a and b)") == "smith(2017 2018 2019a 2019b)"

expect cited("1) so (as Smith (2019) and Lee [2020] say; see Wu, 2021)")
  == "smith(2019) lee(2020) wu(2021)"

expect cited("by Smith et al., 2019, and Lee et al. 2020 in Oslo, 2021") == "smith(2019) lee(2020)"
expect cited("(as Brown et al. 2020 showed)") == "brown(2020)"
expect cited("(March 1991) (June 1991)") == "march(1991)"
expect cited("she argues (2019) that (\"Bees,\" 2020)") == "(2019) (2020)"

test "dates and counts aren't citations" {
  expect cited(
    each(
      "Smith, 2019",
      "by Al Smith 2019",
      "(in 2019)",
      "(n = 2019)",
      "(on May 4, 2019)",
      "Europe (1939–1945)",
      "Oslo (1500 patients)",
      "(Table 2)",
    )
  ) == ""
}
