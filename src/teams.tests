// A citation's authors are read whole, or the last of them would pass for another work's.
import ./helpers { catalog_of, converted, pick, pick_each, send_paper }

const listed: List<Text> = [
  "Jones, A. (2019). Ants.",
  "Lloyd-Jones, P. (2019). Bees.",
  "Smith, J., & Jones, A. (2019). Wasps.",
]

test "a citation doesn't get the number of a work by its last author alone" {
  (written, expected) = each(
    ("(Lloyd-\nJones 2019)", "[2]"),
    ("Lloyd–Jones (2019)", "Lloyd–Jones [2]"),
    ("(Smith/Jones 2019)", "[2]"),
    ("(Smith and A Jones, 2019)", "[2]"),
    (
      "(Brown, B., & Jones, A., 2019)",
      "(Brown, B., & Jones, A., 2019)\nQUERY missing line 1: Brown, B., & Jones, A., 2019",
    ),
  )
  expect converted("(Jones 2019) {written}", listed) == "[1] {expected}"
}

const surnames: List<Text> = ["Lloyd-Jones", "Wu", "de la Cruz", "Smith-van Dam", "Adams"]
const initials: List<Text> = ["A", "K", "I"]

// # stands for the surname, and % for the initial.
const name_forms: List<Text> = ["#", "%. #", "% #", "#, %.", "# %"]

// What stands between two names, and what stands before the last.
const joints: List<(Text, Text)> = [(", ", " and "), (", ", " & "), ("/", "/"), (" / ", " / ")]

const hyphens: List<Text> = ["-", "‑", "–", "- ", "-\n"]

type Team = List<(u8, u8)> where 1 <= it.size <= 4

fn entry_for(people: [(Text, Text)], title: Str) -> Text {
  "{people.map(((surname, initial)) => "{surname}, {initial}.").join(", ")} (2019). {title}."
}

test "a citation gets its whole team's work or a query, however the names are written" (
  team: Team,
  form: u8,
  joint: u8,
  hyphen: u8,
  is_listed: Bool,
) {
  people = team.map(((surname, initial)) => (pick(surnames, surname), pick(initials, initial)))
  (between, before_last) = pick(joints, joint)
  var byline = ""
  for at, (surname, initial) in people {
    if at > 0 {
      byline.add(if at == people.size - 1 { before_last } else { between })
    }

    written = surname.replace("-", pick(hyphens, hyphen))
    byline.add(pick(name_forms, form).replace("%", initial).replace("#", written))
  }

  // The list has a work by the authors that any misreading would leave.
  var references = List<Text>()
  for at, (surname, initial) in people {
    if at > 0 { references.push(entry_for(people[at..], "Tail")) }
    if surname.cut('-').1 is some(half) {
      references.push(entry_for([(half.text(), initial)] + people[at + 1..], "Half"))
    }
  }

  if is_listed { references.push(entry_for(people, "Whole")) }
  (_, report) = send_paper("so ({byline}, 2019)", references)

  // A leading "A" may be an article, which has to stay, or an initial, which mustn't.
  is_numbered = is_listed and not byline.starts_with("A ")
  expect report.references == if is_numbered { [entry_for(people, "Whole")] } else { [] }
  expect report.queries.size == if is_numbered { 0 } else { 1 }
}

expect converted("(Jean-\nPaul Sartre 1943)", ["Sartre, Jean-Paul. 1943. Being."]) == "[1]"

const capitalized: List<Text> = ["Japan", "John", "Jean-Paul", "Anna", "Asia", "Table", "Jones"]
const given_names: List<Text> = ["", "J.", "J. A.", "J.-P.", "John", "John Anna", "Jean-Paul"]

type Words = List<u8> where it.size <= 3

test "a word only gives way to a number if the entry spells it out among its authors" (
  words: Words,
  given: u8,
  has_initial: Bool,
) {
  listed_given = pick(given_names, given)
  references: List<Text> = [
    "{"Wu, {listed_given}".trim_suffix(", ")} (2019). John Jones in Japan.",
    "Jones, Anna (2018). Asia.",
  ]
  before = pick_each(capitalized, words)
  output = converted(
    "({(before + [if has_initial { "J. Wu" } else { "Wu" }]).join(" ")}, 2019)",
    references,
  )
  printed = output.lines()[0]
  for word in before { expect printed.contains(word) or listed_given.contains(word) }
  if before.join(" ") == listed_given and not has_initial { expect output == "[1]" }
}

test "a year in an organization's name isn't its date" {
  organizations: List<Text> = [
    "GBD 2019 Diseases and Injuries Collaborators. (2020). Burden.",
    "The 1000 Genomes Project Consortium (2015). A map.",
  ]
  expect converted("(GBD 2019 Diseases and Injuries Collaborators, 2020)", organizations) == "[1]"
  expect converted("(1000 Genomes Project Consortium, 2015)", organizations) == "[1]"
}

const organization_names: List<Text> = [
  "GBD # Risk Factors Collaborators",
  "# Genomes Project Consortium",
  "Countdown to # Collaboration",
  "Census # Data and Methods Working Group",
]

const entry_forms: List<Text> = [
  "#. (2020). Ants.", "The # (2020) Ants.", "#. 2020. Ants.", "#, 2020. Ants.",
]

test "an organization with a year in its name is cited as any other author is" (
  name: u8,
  year: u16,
  form: u8,
  is_wrapped: Bool,
) {
  organization = pick(organization_names, name).replace("#", "{1000 + year % 1200}")
  references = [
    pick(entry_forms, form).replace("#", organization),
    "Wu J 2019 Bees in Peru (2018).",
  ]
  written = if is_wrapped { organization.replace(" ", "\n") } else { organization }
  for (before, after) in [
    ("(#, 2020)", "[1]"),
    ("(Wu 2019; # 2020, p. 4)", "[1; 2, p. 4]"),
    ("(Wu 2019, # 2020)", "[1–2]"),
    ("by the # (2020)", "by the # [1]"),
  ] {
    expect converted(before.replace("#", written), references) == after.replace("#", written)
  }
}
