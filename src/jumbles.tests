// Jumbles scraps of citations, which no model can predict, and checks the rules that hold anyway.
import ./citations
import ./helpers {
  Dust, Width, catalog_of, converted, dusted, paper_of, pick, pick_each, send_paper, swept, wrap,
}
import ./paper { Paper, Query, Report }
import ./roster { Roster }
import ./tokens

const listed: List<Text> = [
  "Adams, B. (2018). Ants.",
  "van der Berg, A., & Müller, C. (2019). Bees.",
  "Smith, J., Jones, K., & Wu, L. (2019). Wasps.",
  "Smith, J., Park, M., & Wu, L. (2019). Gnats.",
  "Food and Drug Administration. (n.d.). Honey.",
  "Adams B. 2018b. Ants.",
]

// Sends `text` in lines of `width` words, and returns what comes back on one line, with the report.
fn send_wrapped(text: Str, width: Int, answered: [Text] = []) -> (Text, Report) {
  (output, report) = send_paper(wrap(text, width), listed, answered)
  (output.replace("\n", " "), report)
}

const scraps: List<Text> = """
  ( ( ( ) ) [ ] , , ; : . - / 's & and et al Adams Adams Smith Wu van der Berg Food The B. Jr 2018 2018
  2018b 2019 b n.d. p. pp. ff xi # # see é ibid (ibid.
  """.words()
  .map(word => copy word)

// These sizes keep a jumble within the longest line that the server accepts.
type Picks = List<u8> where it.size <= 200
type Parts = List<Picks> where it.size <= 20

fn jumble(picks: [u8]) -> Text { pick_each(scraps, picks).join(" ") }

fn jumbled_citations(parts: Parts) -> Text {
  parts.map(picks => "{jumble(picks)} (Adams 2018 {jumble(picks.reversed())})").join(" ")
}

// Each # becomes a different page, from 70,000 on. Also returns the first page that wasn't used.
fn with_pages(outline: Str) -> (Text, Int) {
  var text = "", next_page = 70_000
  for piece in outline.split('#') {
    text.add("{piece}{next_page}")
    next_page += 1
  }

  (text, next_page)
}

test "jumbled citations lose no page, and don't depend on line breaks" (
  parts: Parts,
  width: Width,
) {
  (text, next_page) = with_pages(jumbled_citations(parts))
  (output, whole) = send_wrapped(text, text.size)
  (wrapped_output, wrapped) = send_wrapped(text, width)
  for page in 70_000..next_page { expect output.contains("{page}") }
  expect wrapped_output == output
  expect wrapped.queries.map(query => (query.citation, query.doubt))
    == whole.queries.map(query => (query.citation, query.doubt))
}

test "an ibid. in a jumble changes no other number, and adds no work" (parts: Parts, width: Width) {
  (text, _) = with_pages(jumbled_citations(parts))
  (_, with_ibid) = send_wrapped(text, width)
  (_, without) = send_wrapped(text.replace("ibid", "idem"), width)
  expect with_ibid.references == without.references
}

type Verdicts = List<u8> where 1 <= it.size <= 30

// Answers about two in three of the queries with an entry, and keeps some of the rest.
fn answers_to(queries: [Query], picks: Verdicts) -> List<Text> {
  var answered = List<Text>()
  for at, query in queries {
    choice = Int(pick(picks, at)) % (listed.size + 3)
    if choice > listed.size { continue }
    verdict = if choice < listed.size { "entry {choice + 1}" } else { "keep" }
    answered.push("line {query.line} {verdict}: {query.citation}")
  }

  answered
}

test "answers to a jumble change no query, and lose no page or work" (
  parts: Parts,
  width: Width,
  picks: Verdicts,
) {
  (text, next_page) = with_pages("[3] {jumbled_citations(parts)}")
  (_, before) = send_wrapped(text, width)
  (output, after) = send_wrapped(text, width, answers_to(before.queries, picks))
  expect after.queries.map(query => Query { ..query, answer: none }) == before.queries
  expect before.references.all(entry => after.references.has(entry))

  // The figures of "2018 - 70001" end a span, so they go with that date if it gets a number.
  numbered = after.queries.filter(query => query.answer?.verdict is some(:entry(_)))
  for page in 70_000..next_page {
    is_date = numbered.any(query => query.citation.contains("–{page}"))
    expect output.contains("{page}") != is_date
  }
}

test "each query of a jumble can be kept by its quotation, which changes no text" (
  parts: Parts,
  width: Width,
  dust: Dust,
) {
  (text, _) = with_pages("[1, 5] {jumbled_citations(parts)}")
  (output, first) = send_wrapped(text, width)
  kept = first.queries.map(query => "keep: {dusted(query.citation, dust)}")

  (kept_output, second) = send_wrapped(text, width, kept)
  expect kept_output == output
  expect second.references == first.references
  expect second.queries.all(query => query.answer is not none)
}

test "invisible characters change nothing in a jumble" (picks: Picks, dust: Dust) {
  for text in [jumbled_citations([picks]), jumbled_citations([picks]).replace(" -", "–")] {
    expect swept(converted(dusted(text, dust), listed.map(entry => dusted(entry, dust))))
      == converted(text, listed)
  }
}

// The proof that a queried citation is left as written only covers such parts.
test "a citation's authors and dates never start with a closing mark, or end with an opening one" (
  parts: Parts,
) {
  words = tokens.split(jumbled_citations(parts))
  for citation in citations.find(
    words,
    Roster(catalog_of(listed.map(entry => entry[..])).entries),
  ) {
    var spans = citation.mentions.map(mention => (mention.start, mention.end))
    if citation.start < citation.authors_end { spans.push((citation.start, citation.authors_end)) }
    for (start, end) in spans {
      expect words[start].key is not ")" | "]" | "," | ";"
      expect words[end - 1].key is not "(" | "["
    }
  }
}

test "any line is accepted as a reference, and comes back" (picks: Picks, other: Text) {
  text = jumble(picks)
  report = Paper(catalog_of([text, other, "{other} (2019). {other}"])).report()
  expect report.omitted.size == 3 and report.omitted[0].text == text
}

test "with no references, any line comes back unchanged" (picks: Picks, other: Text) {
  line = "({other} {jumble(picks)}"
  var manuscript = paper_of([])
  expect manuscript.add_line(line) + manuscript.end_text() == "{line}\n"
}

test "a stray bracket reaches equally far, however the lines are broken" {
  filler = "word ".repeat(14_000)
  (output, _) = send_wrapped("( Adams 2018 {filler}Adams 2018", each(10, 10_000))
  expect output == "( [1] {filler}Adams 2018 "
}

// Each # is a reprint's date. No other year is directly beside one, where it could pair with
// either.
const reprint_scraps: List<Text> = """
  (|(|)|)|,|;|in|see|Adams|Brown|Smith, Park, et al.|Adams #,|Adams (#,|Brown #|in #|(#)|, #|
  Smith, Park, et al. #|Smith et al., #|; Adams 2018,|, 2018)|, 45|, 2:45
  """.replace("\n", "")
  .split('|')
  .map(scrap => copy scrap)

test "a reprint is read as it is with a slash, wherever it stands and the lines break" (
  picks: Picks,
  width: Width,
) {
  outline = pick_each(reprint_scraps, picks).join(" ")
  for year in ["2018", "2019"] {
    (expected, slashed) = send_wrapped(outline.replace("#", "1900/{year}"), outline.size + 1)
    for date in [
      "[1900] {year}",
      "{year} [1900]",
      "[ 1900 ] {year}",
      "1900 / {year}",
      "[ 1900 – 02 ] {year}",
      "{year} [1900-1902]",
      "1900 – 2 / {year}",
    ] {
      (output, report) = send_wrapped(outline.replace("#", date), width)
      expect output == expected.replace("1900/{year}", date)
      expect report.queries.map(query => query.citation)
        == slashed.queries.map(query => query.citation)
    }
  }
}

test "a break between any two scraps before a date changes no query" {
  (first, second) = (each(scraps), each(scraps))
  text = "{first} {second} (2018)"
  (output, whole) = send_wrapped(text, text.size)
  (wrapped_output, wrapped) = send_wrapped(text, 1)
  expect wrapped_output == output
  expect wrapped.queries.map(query => (query.citation, query.doubt))
    == whole.queries.map(query => (query.citation, query.doubt))
}
