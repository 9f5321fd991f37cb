// Pasted text carries characters that print as nothing.
import ./helpers {
  Dust, Width, catalog_of, converted, dusted, insects, invisibles, send_paper, swept,
}
import ./lists { Drafts }
import ./manuscripts { Phrase, Sample }
import ./protocol

expect converted(
  "So\u{200b} (Lee,\u{200b} 2018) and (Smi\u{ad}th 2019; Wu\u{200e}, 2020).",
  insects,
) == "So\u{200b} [1] and [2–3]."

type Phrases = List<Phrase> where it.size <= 10

test "a paper gets the model's replies, wherever invisible characters fall" (
  drafts: Drafts,
  phrases: Phrases,
  width: Width,
  dust: Dust,
) {
  sample = Sample(drafts, phrases, width)
  entries = sample.listings.map(listing => dusted(listing.text, dust))
  (text, report) = send_paper(sample.lines.map(line => dusted(line, dust)).join("\n"), entries)
  expect swept(protocol.text_replies(text) + protocol.report_replies(report)) == sample.replies

  // An entry keeps its own, unless its dashes were replaced.
  filled_in = sample.listings.filter(listing => listing.printed != listing.text)
  for printed in report.references {
    expect entries.has(printed) or filled_in.any(listing => listing.printed == swept(printed))
  }
}

// Each ~ is an invisible character.
test "those within what a number replaces go with it, and the others stay in the text" {
  (written, expected) = each(
    ("~s~o~ ~(~L~ee~,~ ~20~18~)~.~", "~s~o~ ~[1]~.~"),
    ("(~see ~Lee~ 2018~ too~)", "(~see ~[1]~ too~)"),
    ("L~ee~'~s~ (2018,~ p~. ~ 4~5)", "L~ee~'~s~ [1, p. 45]"),
    ("(H~o,~ 20~01)", "(H~o,~ 20~01)\nQUERY missing line 1: Ho, 2001"),
    ("[~1~2, ~ 3~]", "[~1~2, ~ 3~]\nQUERY numbered line 1: [12, 3]"),
    ("[1~234]", "[1~234]"),
    ("(Lee 2018, p. 4, 1,~234 ants)", "([1, p. 4], 1,~234 ants)"),
    ("Ho~–Lee (2018)", "Ho~–Lee (2018)\nQUERY missing line 1: Ho–Lee, 2018"),
    ("(Lee,\n~\n2018)", "(Lee,\n~\n2018)"),
  )
  invisible = each(invisibles)
  expect converted(written.replace("~", invisible), insects) == expected.replace("~", invisible)
}

test "they don't count toward how far a bracket reaches" {
  filler = "see{"\u{200b}".repeat(15_000)}\n".repeat(2)
  expect converted("({filler}Lee 2018)", insects) == "({filler}[1])"
}

expect protocol.parse_command("REF \u{feff} \u{ad}") == :reference("")
