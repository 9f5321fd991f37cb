import ./helpers { catalog_of }

fn authors_in(text: Str, style: Style) -> Text {
  listed = catalog_of([
    "Smith, J. A., Jones, K., & Young, L. (2019).",
    "van der Berg, A., García Márquez, G., & St. John, P. (2019).",
    "hooks, b. (1994).",
    "Centers for Disease Control and Prevention (2020).",
    "Moody's (2020).",
  ])
  found = read_byline(tokens.split(text), style, Roster(listed.entries)) else return "none"
  people = found.authors.names.map(name => "{name.surname}:{name.initials}".trim_suffix(":").text())
  people.join("; ") + if found.authors.is_shortened { " +" } else { "" }
}

test "both styles read the usual author lists" {
  (text, expected) = each(
    ("see Smith", "smith"),
    ("See Smith & Jones", "smith; jones"),
    ("Smith, Jones and Young", "smith; jones; young"),
    ("However, Smith, Jones, and Young", "smith; jones; young"),
    ("Smith et al.", "smith +"),
    ("Smith, Jones, et. al", "smith; jones +"),
    ("Smith and her co-workers", "smith +"),
    ("Smith et al.’s", "smith +"),
    ("Smith and Jones'", "smith; jones"),
    ("J.-A. Smith and K. Jones, Jr.", "smith:ja; jones:k"),
    ("John A. Smith", "smith:ja"),
    ("Smith, J. A., & Jones, K.", "smith:ja; jones:k"),
    ("Smith JA", "smith:ja"),
    ("Van der Berg, Garcia-Marquez and St. John", "van der berg; garcia marquez; st john"),
    ("the Centers for Disease Control & Prevention", "centers for disease control and prevention"),
    ("Moody's", "moody 's"),
    ("by hooks", "hooks"),
    ("the young", "none"),
    ("In", "none"),
    ("", "none"),
  )
  expect authors_in(text, each(Style.all)) == expected
}

test "an author who isn't listed is still read, so that the rest aren't taken for another work" {
  (text, expected) = each(
    ("Brown and Smith", "brown; smith"),
    ("Brown, Smith, and Jones", "brown; smith; jones"),
    ("Brown, Green, and Smith", "brown; green; smith"),
    ("Brown, Green and White", "brown; green; white"),
    ("de Young", "de young"),
  )
  expect authors_in(text, each(Style.all)) == expected
}

expect authors_in("In Canada, Smith et al.", :narrative) == "smith +"
expect authors_in("it failed in Canada, and Smith", :narrative) == "smith"
expect authors_in("Unlike Jones, Smith", :narrative) == "smith"
expect authors_in("Later Smith", :narrative) == "smith"
expect authors_in("Later K. Smith", :narrative) == "smith:k"
expect authors_in("John Smith and Karen Jones", :narrative) == "smith; jones"

expect authors_in("Brown, Smith & Jones", :parenthetical) == "brown; smith; jones"
expect authors_in("Jones, Smith", :parenthetical) == "jones; smith"
expect authors_in("PCR, Smith et al.", :parenthetical) == "smith +"
expect authors_in("Karen Smith", :parenthetical) == "smith:k"
