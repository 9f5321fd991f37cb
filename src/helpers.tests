import ./answers { Answers }
import ./catalog { Catalog }
import ./paper { Paper, Report }
import ./protocol { report_replies }

pub fn catalog_of(texts: [Str]) -> Catalog {
  var catalog = Catalog()
  for text in texts { _ = catalog.add(text) }
  catalog
}

// Each of `answered` is what follows the word ANSWER.
pub fn paper_of(references: [Text], answered: [Text] = []) -> Paper {
  var given = Answers()
  for text in answered { given.add(text, references.size) }
  Paper(catalog_of(references.map(entry => entry[..])), given)
}

pub const classics: List<Text> = [
  "Foucault, Michel. 1977. Discipline and Punish.",
  "Foucault, Michel. 1980. Power/Knowledge.",
  "Marx, Karl. [1867] 1976. Capital.",
  "Mauss, M. 1990 [1925]. The Gift.",
  "Weber, Max. (1922) 1978. Economy and Society.",
]

pub const insects: List<Text> = [
  "Lee, K. (2018). Moths.",
  "Smith, John. 2019. Wasps.",
  "Wu, J. (2020). Bees.",
  "Ministry of Health. (2017). Survey.",
  "Park, S., Kim, H., & Cho, M. (2019a). Flies.",
  "Park, S., Kim, H., & Cho, M. (2019b). Gnats.",
  "Park, S., Kim, H., & Cho, M. (2020). Midges.",
]

pub const three_works: List<Text> = [
  "Adams, B. (2018). Ants.",
  "Lee, K. (2020). Moths.",
  "Wu, J. (2021). Bees.",
]

pub const adams_and_lee: List<Text> = [
  "Adams, B. (2018). Ants.",
  "Lee, K. (2019a). Moths.",
  "Lee, K. (2019b). Flies.",
  "Lee, K. (2020). Gnats.",
  "Lee, K. (2021). Midges.",
]

pub const wildlife: List<Text> = [
  "Adams, B. (2018). Ants.",
  "Lee, K. (2020a). Moths.",
  "Lee, K. (2020b). Flies.",
  "World Health Organization. (2019). Report.",
  "Ministry of Health. (2017). Survey.",
  "Adams B. 2018. Ants.",
  "Wildlife and Countryside Act, chapter 69.",
  "Wu, J. (2020). Bees.",
  "Wu, J. (2022). Hives.",
]

// Sends a whole paper a line at a time, and returns its converted lines and its report.
pub fn send_paper(written: Str, references: [Text], answered: [Text] = []) -> (Text, Report) {
  var manuscript = paper_of(references, answered), text = ""
  for line in written.split('\n') { text.add(manuscript.add_line(line)) }
  text.add(manuscript.end_text())
  (text, manuscript.report())
}

// Returns the converted lines and then the whole report.
pub fn in_full(written: Str, references: [Text], answered: [Text] = []) -> Text {
  (text, report) = send_paper(written, references, answered)
  (text + report_replies(report)).trim_end()
}

// Returns the converted lines and then the report, without its list and its uncited entries.
pub fn converted(written: Str, references: [Text] = classics, answered: [Text] = []) -> Text {
  (text, report) = send_paper(written, references, answered)
  remarks = report_replies(report)
    .lines()
    .filter(reply => not ["REF", "QUERY uncited", "DONE"].any(usual => reply.starts_with(usual)))
  (text + remarks.join("\n")).trim_end()
}

// Returns the choice that a drawn number stands for.
pub fn pick<T: Copy>(choices: [T], draw: Int) -> T { choices[draw % choices.size] }

pub fn pick_each<T: Copy>(choices: [T], draws: [u8]) -> List<T> {
  draws.map(draw => pick(choices, draw))
}

// How many words a line has.
pub type Width = Int where 1 <= it <= 30

pub fn wrap(text: Str, width: Int) -> Text {
  text.words().list().chunks(width).map(line => line.join(" ")).join("\n")
}

pub const invisibles: List<Text> = [
  "\u{ad}",
  "\u{200b}",
  "\u{200c}",
  "\u{200d}",
  "\u{200e}",
  "\u{200f}",
  "\u{2060}",
  "\u{feff}",
]

pub type Dust = List<u8> where 1 <= it.size <= 30

// Puts up to two invisible characters after each character of `text`, and one before them all.
pub fn dusted(text: Str, dust: Dust) -> Text {
  var written = pick(invisibles, dust[0])
  for at, char in text.char_list() {
    draw = Int(pick(dust, at))
    written.push_char(char)
    written.add(pick(invisibles, draw).repeat(draw % 3))
  }

  written
}

pub fn swept(text: Str) -> Text {
  var rest = text.text()
  for invisible in invisibles { rest = rest.replace(invisible, "") }
  rest
}
