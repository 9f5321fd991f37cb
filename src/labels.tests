// A "p" or "pp" that's written directly before its figures.
import ./helpers { converted, pick }

expect converted("So (Foucault, 1977, p45), (Foucault 1977 pp45-47) and (Foucault 1980, S12).")
  == "So [1, p45], [1, pp45-47] and [2, p. S12]."

const leads: List<Text> = [
  ", ", " ", ": ", "; ", ", vol. 2, ", ", vol. 2: ", ", vol. 2 ", ", p. 3, ",
]

const tails: List<Text> = [
  "", "-47", "–47, 50", "ff.", "n3", ".2", ", 1980", ", 1980: 7", " for more", ", ch. 3",
]

test "a label is read the same with or without its period" (
  page: u16,
  lead_pick: u8,
  tail_pick: u8,
) {
  lead = pick(leads, lead_pick)
  tail = pick(tails, tail_pick)
  for outline in [
    "(Foucault 1977#)",
    "Foucault (1977#)",
    "(Marx 1976; Foucault 1977#)",
    "(Foucault 1977, pp. 12, 1980#)",
    "(Ho 2001#)",
  ] {
    // After a semicolon in a list of pages, "p." isn't a label, and "p45" is one more page.
    if lead == "; " and outline.contains("pp. 12") { continue }
    for label in ["p", "pp"] {
      dotted = converted(outline.replace("#", "{lead}{label}.{page}{tail}"))
      expect converted(outline.replace("#", "{lead}{label}{page}{tail}"))
        == dotted.replace("p.{page}", "p{page}")
    }
  }
}

test "other pages that start with a letter still gain a label" {
  page = each("S12", "e45", "P45", "PP45", "ppp45")
  expect converted("(Foucault 1977, {page})") == "[1, p. {page}]"
}

test "a list or a range of labeled pages stays whole" {
  written = each("p45-p47", "p45, p47", "p45 and p47", "pp. 12, 1980; p45", "pp1201-1204, 1250")
  expect converted("(Foucault 1977, {written})") == "[1, {written}]"
}
