// After a first author who's a person, each coauthor counts as one, however unusual the name.
import ./helpers { catalog_of, converted, pick_each }

test "a citation that fits several works is ambiguous, whoever their coauthors are" {
  listed: List<Text> = [
    "Wu K, Smith J 3rd, Lee L. 2019. Ants.",
    "Wu K, Ho P, Lee L. 2019. Bees.",
    "Wu K, Smith JABC, Lee L. 2019. Flies.",
    "Wu K, Ho P, for the ABC Study Group. 2019. Gnats.",
    "Wu, Ken, Li Ho, and Ana do Carmo. 2019. Moths.",
    "Wu K, Smith J 3rd. 2019. Wasps.",
    "Wu K, Smith J-PA, Lee L. 2020. Midges.",
  ]
  expect converted("So (Wu et al. 2019) and (Wu et al. 2020).", listed) == """
    So (Wu et al. 2019) and [1].
    QUERY ambiguous line 1 entries 1,2,3,4,5: Wu et al., 2019
    """
}

const coauthors: List<Text> = """
  Lee L|L. Lee|Li Ho|Smith J 3rd|Smith JABC|Smith J-PA|Smith II|John Smith IV|Ana do Carmo|do Carmo A|
  bell hooks|hooks b|van 't Hoff J|'t Hooft G|LI X|E W|A. Das|N. D. Smith|St. John A|Plato|WHO|3M|
  UNICEF UK|OECD/FAO|will.i.am|王伟|ABC Study Group|the ABC Study Group|for the ABC Study Group|
  on behalf of the COVID-19 Team|U.S. Dept. of Health|for the Michael J. Fox Foundation|
  1000 Genomes Project Consortium|GBD 2019 Collaborators|Bank of England
  """.replace("\n", "")
    .split('|')
    .map(name => copy name)
  + ["Very {"long ".repeat(50)}Group"]

fn fits_et_al(byline: Str) -> Bool {
  listed: List<Text> = ["Wu K. 2001. Ants.", "{byline}. 2020. Bees."]
  converted("(Wu et al. 2020)", listed) == "[1]"
}

test "et al. fits three authors and not two, however one of them is spelled" {
  name = each(coauthors)
  for three in [
    "Wu K, #, Lee L",
    "Wu K, Lee L, #",
    "Wu K, Lee L; #",
    "Wu K, #, #",
    "WU K, #, LEE L",
    "Wu, K., #, & Lee, L.",
    "Wu, K., #, Lee, L.",
    "Wu, K., Lee, L., & #",
    "Wu, K., & Lee, L., #",
    "Wu, K., # and #",
    "WU, K.; #; #",
    "Wu, Ken, #, and Li Ho",
    "Wu, Ken, Li Ho, and #",
    "K. Wu, #, and L. Lee",
    "———, #, and Li Ho",
    "———, #, Lee L",
    "Wu K, #, et al",
    "Wu, K., #, et al",
  ] {
    expect fits_et_al(three.replace("#", name))
  }

  for two in ["Wu K, #", "Wu K; #", "Wu, K., & #", "Wu, KA and #", "K. Wu and #", "———, and #"] {
    expect not fits_et_al(two.replace("#", name))
  }
}

const scraps: List<Text> =
  "Lee Ana do of the van J JA JABC J-PA 3rd IV Jr x 7 COVID-19 Group O'Neil 's / - Ø 李".words()
    .map(word => copy word)

type Picks = List<u8> where 1 <= it.size <= 5

// A name has at least one word that isn't just initials or a suffix.
fn jumbled_name(picks: Picks) -> Text {
  var words = pick_each(scraps, picks)
  words.insert(Int(picks[0]) % (picks.size + 1), if picks[0] < 128 { "Smith" } else { "smith" })
  words.join(" ")
}

test "each jumbled name counts as one author" (first: Picks, second: Picks) {
  (one, other) = (jumbled_name(first), jumbled_name(second))
  for (byline, count) in [
    ("Wu K, {one}", 2),
    ("Wu, K., & {one}", 2),
    ("Wu K, {one}, {other}", 3),
    ("Wu, K., {one}, & {other}", 3),
    ("Wu, K., {one}, Lee, L., & {other}", 4),
    ("Wu, Ken, Li Ho, {one}, and {other}", 4),
  ] {
    expect surnames(byline).size == count
  }
}

fn surnames(byline: Str) -> List<Text> {
  listed = catalog_of(["{byline}. 2020. Bees."]).entries[0].reference else return []
  listed.authors.names.map(name => name.surname)
}

test "an unusual name still has its surname, and a suffix isn't an author" {
  (byline, expected) = each(
    ("Wu K, Smith J 3rd, Lee JABC, Ho J-PA, do Carmo A", "wu; smith; lee; ho; do carmo"),
    ("Wu, Ken, Ana do Carmo, and bell hooks", "wu; do carmo; hooks"),
    ("Wu, Ken, and the ABC Study Group", "wu; the abc study group"),
    ("Wu, Ken, and García Márquez, Gabriel", "wu; garcia marquez"),
    ("Wu, K., Smith, J., IV, & Ho, P., 3rd", "wu; smith; ho"),
    ("Wu, K., Smith, JABC, & Santos Silva Costa, A. do", "wu; smith; santos silva costa"),
    ("Wu, N. D., Smith, N. D., & Ho, Yu. A.", "wu; smith; ho"),
    ("Wu K, Smith, J., Lee L", "wu; smith; lee"),
    ("Smith J 3rd, Wu K", "smith; wu"),
    ("Smith JABC, Wu K", "smith; wu"),
    ("do Carmo A, Wu K", "do carmo; wu"),
    ("García M., J. A., & VAN DAM, B.", "garcia m; van dam"),
  )
  expect surnames(byline).join("; ") == expected
}

test "an organization's name isn't split into coauthors, and nor is a title before the date" {
  byline = each(
    "Centers for Disease Control and Prevention",
    "Science, Technology and Innovation Council of Canada",
    "Canada, Parliament, House of Commons",
    "Energy, Climate and the Environment",
    "US EPA, Office of Research and Development",
    "U.S. Congress, Office of Technology Assessment",
    "UNICEF UK and Save the Children",
    "Wu K, Lee L. Ants and bees. Nature",
    "Wu, Ken, and Li Ho. Ants and wild bees. Chicago",
  )
  expect surnames(byline).size == 1
}

expect fits_et_al("Wu K, Ho P for the ABC Study Group")
expect fits_et_al("Wu, K., & Ho, P. on behalf of the ABC Investigators")

test "an N.D. in capitals is still a date" {
  entry = each("WU, K., N.D. ANTS.", "Wu, Ken. N.D. Ants, 2020.", "Wu, K. N.D. The 1918 flu.")
  expect converted("(Wu, n.d.)", [copy entry]) == "[1]"
}

test "coauthors without initials aren't paired up" {
  expect fits_et_al(
    each(
      "Wu, K., Plato, Homer",
      "Wu, K., Smith JABC, Lee L",
      "Wu, Ken, Li Ho, WHO",
      "Wu, Ken, Plato, and Bank of England",
    )
  )
}
