fn heading(text: Str) -> Text? {
  Reference { authors, date, .. } = try parse(text)
  people = authors.names.map(name => "{name.surname}:{name.initials}").join("; ")
  "{people}{if authors.is_shortened { " +" } else { "" }} {date}"
}

test "the usual styles name the same authors" {
  expect heading(
    each(
      "Smith, J. A., Jones, K., & van der Berg, A. (2019). Title. Journal, 3, 1–9.",
      "Smith, J.A., Jones, K. and Berg, A. van der, 2019. Title.",
      "Smith JA, Jones K, van der Berg A. 2019. Title.",
      "SMITH, J. A.; JONES, K.; VAN DER BERG, A. (2019) Title.",
      "Smith, John A., Karen Jones, and Anna van der Berg. 2019. Title.",
      "Smith, John A., Jones, Karen, and van der Berg, Anna, eds. 2019. Title.",
      "J. A. Smith, K. Jones and A. van der Berg (2019) Title.",
      "Smith, J. A., Jr., Jones, K., … van der Berg, A. (Eds.). (2019, May 4). The 1918 flu.",
    )
  ) == "smith:ja; jones:k; van der berg:a 2019"
}

expect heading("Smith, Jones & Lee (2019a). Title.") == "smith:; jones:; lee: 2019a"
expect heading("Smith, John. 2019. Title.") == "smith:j 2019"
expect heading("Smith, J., et al. (in press). Title.") == "smith:j + in press"
expect heading("García Márquez, G., & Sartre, J.-P. (n.d.).") == "garcia marquez:g; sartre:jp n.d."
expect heading("LI, X. Y., & Le, Y. (2019). Title.") == "li:xy; le:y 2019"
expect heading("Wang X, Du Y, Le T. 2019. Title.") == "wang:x; du:y; le:t 2019"
expect heading("hooks, b. (1994). Title.") == "hooks:b 1994"

expect heading("Smith, J., & the ABC Group (2019).") == "smith:j; the abc group: 2019"

expect heading("United Nations Educational, Scientific and Cultural Organization. 2019.")
  == "united nations educational , scientific and cultural organization: 2019"

expect heading("The World Bank. (2020). Title.") == "world bank: 2020"
expect heading("WHO (2020). Title.") == "who: 2020"
expect heading("Food & Drug Administration [FDA]. (2020).") == "food and drug administration: 2020"

expect heading("Department for Environment, Food and Rural Affairs (2020).")
  == "department for environment , food and rural affairs: 2020"

test "an entry needs authors and a date" {
  expect heading(
    each(
      "Smith, J. Title.",
      "(2019). Title.",
      "et al. 2019",
      "———. 2019.",
      "{"word ".repeat(41)}2019",
    )
  ) is none
}

test "dashes repeat the authors above" {
  above = parse("Smith, J. 2018. First.")?.authors
  expect parse("———{each("", ", ed", ", trans")}. 2019. Second.", above)?.authors == above
}

test "coauthors may follow the dashes" {
  above = parse("Smith, J. 2018. First.")?.authors
  expect parse("———, and K. Wu. 2019. Second.", above)?.authors
    == parse("Smith, J., and K. Wu. 2019. Second.")?.authors
}

expect heading("- Smith, J. (2019). Title.") == "smith:j 2019"
expect heading("Smith, John, and others. 2019. Title.") == "smith:j + 2019"

test "a DOI is kept apart from the wording" {
  link = each("https://doi.org/10.1000/AB.1", "doi:10.1000/ab.1.", "DOI: 10.1000/ab.1")
  parsed = parse("Smith, J. (2019). Bees & Wasps. Journal, 3(1). {link}")
  expect parsed?.wording == "bees and wasps journal 3 1"
  expect parsed?.doi == "10.1000/ab.1"
}

expect parse("Smith, J. (2019). Bees. Report 110.5/2.") is some(Reference { doi: none, .. })
