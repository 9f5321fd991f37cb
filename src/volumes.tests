// Numbers joined by colons: a volume and page, a chapter and verse, or a time in a recording.
import ./helpers { classics, converted, insects, pick }

expect converted("So (Foucault 1977, 2:45), and Foucault (1980, II: 45–47, 3:10) agrees.")
  == "So [1, at 2:45], and Foucault [2, at II: 45–47, 3:10] agrees."

expect converted(
  "So (Foucault 1977, vol. 2: 45), (Foucault, 1980, 1:30:40) and (Foucault 1977: 45, 1980: 7)."
) == "So [1, vol. 2: 45], [2, at 1:30:40] and [1, p. 45; 2, p. 7]."

table Volume | text: Str {
  arabic     | "2"
  upper      | "XII"
  lower      | "iv"
  single     | "I"
}

table Page  | text: Str {
  low       | "45"
  padded    | "07"
  like_year | "1980"
  roman     | "xiv"
  extra     | "S12"
}

table Colon | text: Str {
  tight     | ":"
  spaced    | ": "
}

table Dash | text: Str {
  hyphen   | "-"
  en       | "–"
  double   | "--"
}

table Separator | text: Str {
  comma         | ", "
  semicolon     | "; "
  word          | " and "
}

table Label | text: Str {
  volume    | "vol. "
  chapter   | "ch. "
  pages     | "pp. "
  section   | "§"
}

data Place { volume: Volume, colon: Colon, middle: u8?, page: Page }

fn Place.text(self) -> Text {
  middle = @middle.map(number => "{number}{@colon.text}") else ""
  "{@volume.text}{@colon.text}{middle}{@page.text}"
}

type Item = one(Place) | onward(Place) | to_page(Place, Dash) | to_place(Place, Place)

fn Item.text(self) -> Text {
  match self {
    :one(place) => place.text()
    :onward(place) => "{place.text()} ff."
    :to_page(place, dash) => "{place.text()}{dash.text}99"
    :to_place(first, last) => "{first.text()}–{last.text()}"
  }
}

type Others = List<(Separator, Item)> where it.size <= 3

test "numbers joined by colons go whole into their work's brackets" (
  label: Label?,
  first: Item,
  others: Others,
) {
  rest = others.map(((separator, item)) => "{separator.text}{item.text()}").join("")
  written = "{label?.text else ""}{first.text()}{rest}"
  printed = if label is none { "at {written}" } else { written }
  references = classics + ["Lee (2020a). Moths.", "Lee (2020c). Flies."]
  for lead in [", ", ": ", ":", " "] {
    for (before, after) in [
      ("(Foucault 1977#)", "[1, #]"),
      ("Foucault (1977#) agrees", "Foucault [1, #] agrees"),
      ("(see Foucault, 1977#, for more)", "(see [1, #], for more)"),
      ("(see Foucault, 1977# for more)", "(see [1, #] for more)"),
      ("(See Foucault 1977#.)", "(See [1, #].)"),
      ("(Foucault 1977#, 1980: 7)", "[1, #; 2, p. 7]"),
      ("(Foucault 1977: 7, 1980#)", "[1, p. 7; 2, #]"),
      ("(Foucault 1977#; Lee 2020a#, c: 7)", "[1, #; 2, #; 3, p. 7]"),
      ("(Ho 2001#)", "(Ho 2001{lead}{written})\nQUERY missing line 1: Ho, 2001, #"),
    ] {
      expect converted(before.replace("#", "{lead}{written}"), references)
        == after.replace("#", printed)
    }
  }
}

test "a volume keeps a page that has a label of its own" {
  written =
    each("vol. 2: p. 45", "vol. 2 p. 45", "vol. 2; p. 45", "vol. II: pp. 45–47", "vol. 2: v")
  expect converted("(Foucault 1977, {written})") == "[1, {written}]"
}

test "a number that looks like a year follows a volume's page as it does any page" {
  (before, after) = each(
    ("2:45, 1980", "[1, at 2:45; 2]"),
    ("2:45, 1980, 3:10", "[1, at 2:45; 2, at 3:10]"),
    ("2:1201, 1250", "[1, at 2:1201, 1250]"),
    ("pp. 2:45, 1250", "[1, pp. 2:45, 1250]"),
    ("vol. 1250: 45", "[1, vol. 1250: 45]"),
  )
  expect converted("(Foucault 1977, {before})") == after
}

test "a colon after a span of years introduces its pages" {
  references: List<Text> = ["Lee (1980). Bees.", "Lee (1990–95). Ants."]
  expect converted("(Lee 1980, 1990–95: 7)", references) == "[1; 2, p. 7]"
  expect converted("(Lee 1980: 4, 1990–95: 7)", references) == "[1, p. 4; 2, p. 7]"
}

test "the author's remarks stay out of the brackets" {
  remark = each("30 patients died", "I disagree", "i.e. no", "civil war", "Table 2", "\"Bees\"", "")
  expect converted("(Foucault 1977, p. 45: {remark})") == "([1, p. 45]: {remark})"
}

expect converted("(Foucault 1977, 2:1 ratio)") == "([1], 2:1 ratio)"

expect converted("(Ho 2001 vol. 2: 45)")
  == "(Ho 2001 vol. 2: 45)\nQUERY missing line 1: Ho, 2001, vol. 2: 45"

expect converted(
  "So (Lee 2018, volume 2: 45), (Lee 2018, volume 2, page 45), (Lee 2018, vols. 1–2), "
    + "(Lee 2018, bk. 2: 45), (Lee 2018, II–III: 45) and (Lee 2018, c. 1900).",
  insects,
)
  == "So [1, volume 2: 45], [1, volume 2, page 45], [1, vols. 1–2], "
    + "[1, bk. 2: 45], [1, at II–III: 45] and ([1], c. 1900)."

const settings: List<Text> = [
  "(Lee 2018#)",
  "Lee (2018#) agrees",
  "(see Wu 2020; Lee 2018# for more)",
  "(Park et al. 2019a#, b: 7)",
  "(Lee 2018, p. 3#; Wu 2020)",
  "(Ho 2001#)",
]

const leads: List<Text> = [", ", ": ", "; ", " ", " and "]

// Expects the same result with `written` as with `usual`, wherever they follow a date.
fn expect_alike(written: Str, usual: Str, rest: Str) {
  for setting in settings {
    for lead in leads {
      // After a page and a colon, an "I" before a word starts a remark.
      if setting.contains("p. 3") and lead == ": " and written.starts_with("I to") { continue }
      expect converted(setting.replace("#", "{lead}{written}{rest}"), insects)
        == converted(setting.replace("#", "{lead}{usual}{rest}"), insects).replace(usual, written)
    }
  }
}

test "every label of a volume is read as vol is" (item: Item, label: u8, tail: u8) {
  labels = ["volume", "Volume", "volumes", "vols", "book", "Book", "bk"]
  tails: List<Text> = [
    " {item.text()}",
    ". {item.text()}",
    " 2",
    " I–II",
    " 2 p. 45",
    " 2; p. 45",
    " 2, page 45",
  ]
  expect_alike(pick(labels, label), "vol", pick(tails, tail))
}

test "a range of Roman volumes is read as one of figures is" (
  first: Volume,
  dash: Dash?,
  last: Place,
) {
  // A hyphen makes one word of two numerals, and that needs no comma before it.
  joint = if dash == :hyphen { " - " } else { dash?.text else " to " }
  rest = last.text().trim_prefix(last.volume.text).text()
  if joint == " to " and (first is :arabic) != (last.volume is :arabic) { return }

  // Only plain figures turn a semicolon before them into a comma.
  figures = if first is :arabic { "7" } else { "7a" }
  expect_alike("{first.text}{joint}{last.volume.text}", "{figures}{joint}8", rest)
}

test "\"c.\" before a number starts a remark" {
  remark = each(", ", ": ", ":", "; ", " and ") + each("c. 1900", "c.1900", "c. 45", "c. 1900–1910")
  (pages, printed) =
    each(("", ""), (", p. 4", ", p. 4"), (", 4–7", ", pp. 4–7"), (", vol. 2", ", vol. 2"))
  expect converted("(Lee 2018{pages}{remark})", insects) == "([1{printed}]{remark})"
}

expect converted("(Lee 2018, c) (Lee 2018, Table C.1)", insects) == "[1, p. c] [1, Table C.1]"
expect converted("(Lee 2018, Book 2020)", insects + ["Book, A. (2020). Lice."]) == "[1–2]"
