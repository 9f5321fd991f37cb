import ./helpers { swept }

fn keys(text: Str) -> Text { split(text).map(token => token.key).join("|") }

expect keys("Müller & O’Neil's (2019a, pp. 4–7)") == "muller|and|o'neil|'s|(|2019a|,|pp|.|4|-|7|)"
expect keys("Mu\u{308}ller\u{a0}Lloyd-Jones J.-P. S1-S4") == "muller|lloyd jones|j|.|-|p|.|s1|-|s4"
expect keys("- ‐ ‑ – — −") == "-|-|-|-|-|-"
expect keys("O'shea Jones' al.’s") == "o'shea|jones|'|al|.|'s"

expect split("Éluard d'Arcy 王 van 2019 (").map(token => token.is_capitalized())
  == [true, true, true, false, false, false]

test "tokens cover everything but the spaces and invisible characters, in order" (text: Text) {
  var at = 0
  for token in split(text) {
    expect unicode.trim(swept(text[at..token.start])).is_empty()
    expect swept(text[token.start..token.end]) == token.text
    at = token.end
  }

  expect unicode.trim(swept(text[at..])).is_empty()
}
