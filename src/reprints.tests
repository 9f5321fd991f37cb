// A reprint's two years, which may be written in several ways.
import ./helpers { classics, converted, pick }

expect converted(
  "Marx ([1867] 1976) says so (Marx [1867] 1976, 125), twice (Marx 1976; Marx 1867/1976)."
) == "Marx [1] says so [1, p. 125], twice [1]."

expect converted("Mauss (1990[1925]) differs (Weber [1922] 1978, 2:956; Mauss 1990 [1925]: 13).")
  == "Mauss [1] differs [1, p. 13; 2, at 2:956]."

expect converted("So (Durkheim [1912] 1995, 44; Marx 1867).") == """
  So (Durkheim [1912] 1995, 44; Marx 1867).
  QUERY missing line 1: Durkheim, 1912/1995, p. 44
  QUERY missing line 1: Marx, 1867
  """

expect converted("So (Marx 1976 [1867]).", classics + ["Marx, K. (1867/1976). Capital."])
  == "So [1].\nMERGED entry 6 into entry 3: Marx, K. (1867/1976). Capital."

// E stands for the earlier year, and L for the later one.
const cited_forms: List<Text> = ["E/L", "[E] L", "[E]L", "L [E]", "L[E]"]
const listed_forms: List<Text> = cited_forms + ["(E) L", "(E)L", "[E] (L)", "[E](L)"]

// What may follow the earlier year, to make a span of it.
const span_ends: List<Text> = ["", "–22", "-1922", "–9", " — 22", "/22"]

fn spell(form: Str, earlier: Str, later: Str) -> Text {
  form.replace("E", earlier).replace("L", later)
}

type Year = Int where 1000 <= it <= 1999
type Gap = Int where 1 <= it <= 200

test "a reprint's number replaces both its years, and its query has the slash" (
  year: Year,
  gap: Gap,
  has_letter: Bool,
  listed_pick: u8,
  cited_pick: u8,
  spans: [u8; 2],
) {
  later = "{year + gap}{if has_letter { "a" } else { "" }}"
  earlier = spans.map(span => "{year}{pick(span_ends, span)}")
  listed = spell(pick(listed_forms, listed_pick), earlier[0], later)
  cited = spell(pick(cited_forms, cited_pick), earlier[1], later)
  references: List<Text> = ["Ho, K. {listed}. Bees.", "Wu, A., Ho, K., & Li, B. ({listed}). Ants."]
  for (outline, printed, quoted) in [
    ("(Ho #)", "[1]", "Ho, #"),
    ("[Ho, #, 125]", "[1, p. 125]", "Ho, #, p. 125"),
    ("Ho (#: 13)", "Ho [1, p. 13]", "Ho, #, p. 13"),
    ("(as Ho [#] says)", "(as Ho [1] says)", "Ho, #"),
    ("(see Wu et al. #, 2:45)", "(see [1, at 2:45])", "Wu et al., #, at 2:45"),
    ("by Wu et al. # too", "by Wu et al. [1] too", "Wu et al., #"),
  ] {
    line = outline.replace("#", cited)
    expect converted(line, references) == printed
    expect converted(line, [])
      == "{line}\nQUERY missing line 1: {quoted.replace("#", "{year}/{later}")}"
  }

  expect converted("(Ho {later})", references) == "[1]"
  expect converted("(Ho {year})", references) == "(Ho {year})\nQUERY missing line 1: Ho, {year}"
  expect converted("by Ho {cited} too", references) == "by Ho {cited} too"
}

test "years that aren't a reprint's are read one by one" {
  (before, after) = each(
    ("Marx [1976]", "Marx [1]"),
    ("Marx [1976] 1867", "Marx [1] 1867"),
    ("(Marx 1976 [1976])", "([1] [1976])"),
    ("(Marx 1976 [1990])", "([1] [1990])"),
    ("In Marx (1976) 2000 workers", "In Marx [1] 2000 workers"),
  )
  expect converted(before) == after
}

test "a title that starts with a year isn't a reprint's date" {
  entry = each("Lee, K. (2005) 1918 and after.", "Lee, K. (2005). 2020 vision.")
  expect converted("(Lee 2005)", [copy entry]) == "[1]"
}

test "a reprint that stays in the text has the same effect on its neighbors" {
  date = spell(cited_forms[each(0..5)], "1850{each(span_ends)}", "1999")
  expect converted("Marx (1976, {date})")
    == "Marx [1] ({date})\nQUERY missing line 1: Marx, 1850/1999"
  expect converted("(Mauss 1990; Marx 1976, in {date} at 4)") == "([1]; [2], in {date} at 4)"
  expect converted("(in {date}, 2001)") == "(in {date}, 2001)"
}

test "the earlier date may be a span, and an entry may have the later one in parentheses" {
  references: List<Text> = [
    "Weber, M. (1921/1978). Economy and society.",
    "Hume, D. [1739] (1978). A treatise.",
  ]
  written = "So (Weber 1978 [1921-1922]: 4), as Weber ([1921–22] 1978) says "
    + "(Weber 1921–22/1978; Hume [1739] 1978), and again (Hume 1978)."
  expect converted(written, references) == "So [1, p. 4], as Weber [1] says [1–2], and again [2]."
}

test "other figures before a slash aren't an earlier span, so they stay" {
  (date, quoted) = each(
    ("1976 - 70001 / 1976", "1976–70001"),
    ("1867–70001/1976", "1867–70001"),
    ("1976–45/1976", "1976–45"),
    ("1975–76/1976–77", "1975–76"),
  )
  expect converted("(Marx {date})") == "(Marx {date})\nQUERY missing line 1: Marx, {quoted}"
}
