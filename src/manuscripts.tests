// Generates whole papers, and compares every reply with what the model says.
import ./helpers { Width, pick, send_paper }
import ./lists { Drafts, Variation, join_names, pick_source, vary, write_list }
import ./model { Listing, Model, Person, Quote, Ruling, Spelling, Team, Year }
import ./protocol

// # stands for any number, and % for one that can't be taken for a year.
table Place   | lead: Str | written: Str        | printed: Str {
  page        | ", "      | "p. #"              | "p. #"
  attached    | " "       | "p#"                | "p#"
  range       | ", "      | "pp. %–999"         | "pp. %–999"
  list        | ", "      | "pp. 3, %, and 999" | "pp. 3, %, and 999"
  semicolon   | ", "      | "pp. 3; %"          | "pp. 3, %"
  onward      | ", "      | "pp. % ff."         | "pp. % ff."
  roman       | ", "      | "pages xi-xiv"      | "pages xi-xiv"
  chapter     | ", "      | "ch. 3, p. %"       | "ch. 3, p. %"
  section     | ", "      | "§ %.2"             | "§ %.2"
  volume      | ", "      | "vol. 2: %"         | "vol. 2: %"
  panels      | ", "      | "Fig. %A–D"         | "Fig. %A–D"
  subsection  | ", "      | "para. %(b)"        | "para. %(b)"
  bare_note   | ", "      | "% n. 3"            | "p. % n. 3"
  bare_onward | ": "      | "% et seq."         | "pp. % et seq."
  after_colon | ": "      | "%"                 | "p. %"
  bare        | ", "      | "S#"                | "p. S#"
  bare_range  | ", "      | "%-999"             | "pp. %-999"
  bare_volume | " "       | "II:%"              | "at II:%"
}

// With no `year`, it's that of the entry that was picked.
data Use { year: Year?, spelling: Spelling, pages: (Place, u16)? }

// Returns the pages as they follow a date, and as they follow a number.
fn page_texts(pages: (Place, u16)?) -> (Text, Text) {
  (place, page) = pages else return ("", "")
  (fill_in("{place.lead}{place.written}", page), fill_in(", {place.printed}", page))
}

fn fill_in(outline: Str, page: u16) -> Text {
  outline.replace("#", "{page}").replace("%", "{page % 1000}")
}

type MoreUses = List<Use> where it.size <= 2

data Cite { draw: u8, variation: Variation, spells_out: Bool, first: Use, more: MoreUses }

type MoreCites = List<Cite> where it.size <= 5

table IbidSpelling | text: Str {
  usual            | "ibid."
  capital          | "Ibid."
  bare             | "IBID"
}

data Ibid { spelling: IbidSpelling, pages: (Place, u16)? }

pub type Phrase =
  | prose
  | authorless(Use)
  | narrative(Cite)
  | unbracketed(Cite)
  | group(Cite, MoreCites)
  | remark(Cite, MoreCites)
  | whole_works(u8, List<u8>)
  | ibid(Ibid)
  | ibid_in_remark(Ibid)
  | ibid_first(Ibid, MoreCites)
  | ibid_last(Cite, Ibid)

// Prints one pair of brackets, by looking at each number in turn.
fn brackets(cited: [(Int, Text)]) -> Text {
  paged = cited.filter(((_, pages)) => pages != "")
  whole = cited.map(work => work.0).filter(number => not paged.any(work => work.0 == number))
  var items = List<Text>()
  for number in Set.of(cited.map(work => work.0)).keys().sorted() {
    for (owner, pages) in paged {
      if owner == number { items.push("{number}{pages}") }
    }

    if whole.has(number) and not whole.has(number - 1) {
      var last = number
      while whole.has(last + 1) { last += 1 }
      items.push(if last > number { "{number}–{last}" } else { "{number}" })
    }
  }

  items.dedup()
  "[{items.join(if paged.is_empty() { ", " } else { "; " })}]"
}

// Builds a text as the author wrote it and as the journal prints it, in lines of `width` words.
type Writer {
  listings: List<Listing>,
  model: Model,
  width: Int,
  spaces: Int = 0,
  written: Text = "",
  printed: Text = "",
  last_number: Int? = none,
  last_pages: Text = "",
  unprinted: List<(Int, Text)> = [],  // the works whose brackets are still open
}

// Writes text that gives way to a number, and returns it with its line breaks.
fn Writer.write(edit self, text: Str) -> Text {
  var wrapped = ""
  for char in text.chars {
    if char == ' ' { @spaces += 1 }
    wrapped.push_char(if char == ' ' and @spaces % @width == 0 { '\n' } else { char })
  }

  @written.add(wrapped)
  wrapped
}

// Writes text that comes back as it is.
fn Writer.keep(edit self, text: Str) {
  if not @unprinted.is_empty() { @printed.add(brackets(replace(edit @unprinted, []))) }
  @printed.add(@write(text))
}

fn Writer.line(self, after: Str = "") -> Int { (@spaces + after.count(" ")) / @width + 1 }

fn Writer.namesakes_of(self, person: Person) -> List<Person> {
  @listings
    .filter_map(listing => listing.source)
    .flat_map(source => source.team.people)
    .filter(other => other.surname == person.surname)
}

// Returns the leading initials, if their author is listed without any.
fn Writer.unconfirmed(self, cite: Cite) -> Text {
  leader = @team_of(cite).people[0]
  listed = @namesakes_of(leader).map(person => person.given.initials.first_chars(1))
  stays = listed.has("") and not listed.has(leader.given.initials.first_chars(1))
  if stays { "{leader.given.dotted} " } else { "" }
}

fn names_of(team: Team, spells_out: Bool) -> Text {
  names = team.people.map(person => "{person.given.dotted} {person.surname.cited}".trim().text())
  if not spells_out { return join_names(names, "&", team.has_et_al) }
  join_names(names, "and", team.has_et_al).replace("et al.", "and his colleagues")
}

// A date and its pages as they're written, with what they become if they get a number.
data Outcome { written: Text, has_pages: Bool, work: (Int, Text)? }

// A number joins the one before it, unless it's followed by pages that stay in the text.
fn may_join(outcomes: [Outcome], at: Int) -> Bool {
  rest = outcomes[at + 1..]
  queried = rest[..rest.find_where(outcome => outcome.work is not none) else rest.size]
  outcomes[at].work is not none and not queried.any(outcome => outcome.has_pages)
}

fn Writer.resolve(
  edit self,
  team: Team,
  names: Str,
  use: Use,
  line: Int,
  is_refused: Bool = false,
) -> Outcome {
  year = use.year else Year.plain
  (written, printed) = page_texts(use.pages)
  @last_pages = printed
  cited = if names == "" { year.text.text() } else { "{names}, {year.text}" }
  number = @model.cite(team, year, Quote { line, cited, pages: printed }, is_refused)
  @last_number = number
  Outcome {
    written: year.spelled(use.spelling) + written,
    has_pages: use.pages is not none,
    work: number.map(given => (given, printed)),
  }
}

fn Writer.team_of(self, cite: Cite) -> Team {
  vary(pick_source(@listings, cite.draw).team, cite.variation)
}

fn Writer.uses_of(self, cite: Cite) -> List<Use> {
  listed_year = pick_source(@listings, cite.draw).year
  ([cite.first] + cite.more).map(use => Use { ..use, year: use.year else listed_year })
}

fn Writer.resolve_all(
  edit self,
  cite: Cite,
  line: Int,
  is_refused: Bool = false,
) -> (Text, List<Outcome>) {
  team = @team_of(cite)
  unquoted = if is_refused { "" } else { @unconfirmed(cite) }
  names = names_of(team, cite.spells_out).trim_prefix(unquoted).text()
  (names, @uses_of(cite).map(use => @resolve(team, names, use, line, is_refused)))
}

// A separator between two numbers gives way to their shared brackets.
fn Writer.separate(edit self, separator: Str, leads_to_number: Bool) {
  if leads_to_number and not @unprinted.is_empty() {
    _ = @write(separator)
  } else {
    @keep(separator)
  }
}

fn Writer.add_dates(edit self, outcomes: [Outcome]) {
  for at, Outcome { written, work, .. } in outcomes {
    if at > 0 { @separate(", ", may_join(outcomes, at)) }
    if work is some(numbered) {
      _ = @write(written)
      @unprinted.push(numbered)
    } else {
      @keep(written)
    }
  }
}

// Parentheses that hold nothing but numbers give way to the brackets.
fn Writer.close(edit self) {
  if not @printed.ends_with("(") { return @keep(")") }
  _ = @printed.pop()
  _ = @write(")")
}

// Returns whether numbers would replace the surname, and leave its initials behind.
fn Writer.is_refused(self, cite: Cite) -> Bool {
  @unconfirmed(cite) != ""
    and @uses_of(cite).all(use => @model.works_for(@team_of(cite), use.year else :plain).size == 1)
}

fn Writer.add_group(edit self, cites: [Cite], before: Str = "", after: Str = "") {
  @keep("({before}")
  @add_cites(cites)
  if after != "" { @keep(after) }
  @close()
}

fn Writer.add_cites(edit self, cites: [Cite], follow_ibid: Bool = false) {
  for at, cite in cites {
    is_refused = @is_refused(cite)
    stray = if is_refused { "" } else { @unconfirmed(cite) }
    lead = "{if at > 0 or follow_ibid { "; " } else { "" }}{stray}"
    (names, outcomes) = @resolve_all(cite, @line(after: lead), is_refused)
    names_go = stray == "" and outcomes.all(outcome => outcome.work is not none)
    @separate(lead, lead == "; " and names_go and may_join(outcomes, 0))
    byline = if cite.spells_out { "{names} " } else { "{names}, " }
    if names_go { _ = @write(byline) } else { @keep(byline) }
    @add_dates(outcomes)
  }
}

fn Writer.add_ibid(edit self, ibid: Ibid, lead: Str = "") {
  (written, printed) = page_texts(ibid.pages)
  number = @model.cite_again(Quote { line: @line(after: lead), cited: "ibid.", pages: printed })
  if ibid.pages is not none or number != @last_number { @last_pages = printed }
  @last_number = number
  @separate(lead, number is not none)
  @add_dates([
    Outcome {
      written: ibid.spelling.text + written,
      has_pages: ibid.pages is not none,
      work: number.map(given => (given, @last_pages)),
    },
  ])
}

fn Writer.add_ibid_first(edit self, ibid: Ibid, cites: [Cite]) {
  @keep("(")
  @add_ibid(ibid)
  @add_cites(cites, follow_ibid: true)
  @close()
}

// In a sentence, a name before a comma has to be in the list. README.md gives that as a limit.
fn Writer.needs_guess(self, cite: Cite) -> Bool {
  Team { people, has_et_al } = @team_of(cite)
  people.size > (if has_et_al { 1 } else { 2 })
    and people.any(person => @namesakes_of(person).is_empty())
}

fn Writer.add_narrative(edit self, cite: Cite) {
  @keep(@unconfirmed(cite))
  (names, outcomes) = @resolve_all(cite, @line())
  @keep("{names} ")
  var split = 1
  while split < outcomes.size and may_join(outcomes, split) { split += 1 }
  if outcomes[0].work is none or split == outcomes.size { split = 0 }
  if split > 0 {
    // "Lee (2019, 2020)" becomes "Lee [1] (2020)".
    _ = @write("(")
    @add_dates(outcomes[..split])
    _ = @write(", ")
    @keep("")
    @printed.add(" (")
  } else {
    @keep("(")
  }

  @add_dates(outcomes[split..])
  @close()
}

fn Writer.add_unbracketed(edit self, cite: Cite) {
  year = cite.first.year else pick_source(@listings, cite.draw).year
  team = @team_of(cite)
  names = names_of(team, false).trim_prefix(@unconfirmed(cite)).text()
  @keep(@unconfirmed(cite))
  if not team.has_et_al or year is :undated | :in_press {
    return @keep("{names} {year.spelled(cite.first.spelling)}")
  }

  outcome = @resolve(team, names, Use { ..cite.first, year, pages: none }, @line())
  @keep("{names} ")
  @add_dates([outcome])
}

fn whole_work(draw: u8) -> Cite {
  first = Use { year: none, spelling: :slash, pages: none }
  Cite { draw, variation: :same, spells_out: false, first, more: [] }
}

fn Writer.add_sentence(edit self, phrase: Phrase) {
  @keep("so ")
  match phrase {
    :prose => @keep("in Peru (n = 2019) it rained")
    :authorless(use) => {
      outcome = @resolve(Team { people: [] }, "", use, @line())
      @keep("(")
      @add_dates([outcome])
      @close()
    }
    :narrative(cite) | :unbracketed(cite) if @needs_guess(cite) => @add_group([cite])
    :narrative(cite) => @add_narrative(cite)
    :unbracketed(cite) => @add_unbracketed(cite)
    :group(first, more) => @add_group([first] + more)
    :remark(first, more) => @add_group([first] + more, "see ", ", for a review")
    :whole_works(first, more) => @add_group(([first] + more.first_items(20)).map(whole_work))
    :ibid(ibid) => @add_ibid_first(ibid, [])
    :ibid_first(ibid, more) => @add_ibid_first(ibid, more)
    :ibid_in_remark(ibid) => {
      @keep("(see also ")
      @last_pages = ""  // The remark may point to others.
      @add_ibid(ibid)
      @keep(", for a review)")
    }
    :ibid_last(cite, ibid) => {
      @keep("(")
      @add_cites([Cite { ..cite, more: [] }])
      @add_ibid(ibid, "; ")
      @close()
    }
  }

  @model.close_parentheses()
  @keep(" too. ")
}

// How the office answers one of a paper's queries. With no `entry`, it keeps the text.
pub data Decision { query: u8, entry: u8?, has_line: Bool, has_pages: Bool }

fn Writer.ruling_for(self, decision: Decision) -> Ruling? {
  if @model.queried.is_empty() { return none }
  quote = pick(@model.queried, decision.query)
  Ruling {
    line: if decision.has_line { quote.line } else { none },
    entry: if @listings.is_empty() {
      none
    } else {
      decision.entry.map(draw => Int(draw) % @listings.size)
    },
    quoted: if decision.has_pages { quote.cited + quote.pages } else { quote.cited },
  }
}

fn write_paper(listings: [Listing], rulings: [Ruling], phrases: [Phrase], width: Width) -> Writer {
  var writer = Writer { listings, model: Model(listings, rulings), width }
  for phrase in phrases { writer.add_sentence(phrase) }
  writer.keep("The End")
  writer
}

// A paper, and all that the server should send back for it.
pub data Sample { listings: List<Listing>, rulings: List<Ruling>, lines: List<Text>, replies: Text }

pub fn Sample.new(
  drafts: [lists.Draft],
  phrases: [Phrase],
  width: Width,
  decisions: [Decision] = [],
) -> Sample {
  listings = write_list(drafts)
  first_run = write_paper(listings, [], phrases, width)
  rulings = decisions.filter_map(decision => first_run.ruling_for(decision))
  writer = if rulings.is_empty() {
    first_run
  } else {
    write_paper(listings, rulings, phrases, width)
  }

  text = writer.printed.lines().map(line => "TEXT {line}\n").join("")
  Sample {
    listings,
    rulings,
    lines: writer.written.lines().map(line => copy line),
    replies: text + writer.model.report(),
  }
}

pub fn Sample.request(self) -> Text {
  references = @listings.map(listing => "REF {listing.text}\n")
  answers = @rulings.map(ruling => "ANSWER {ruling.text()}\n")
  (references + answers + @lines.map(line => "TEXT {line}\n")).join("") + "END\n"
}

fn Sample.actual_replies(self) -> Text {
  entries = @listings.map(listing => listing.text)
  (text, report) = send_paper(@lines.join("\n"), entries, @rulings.map(ruling => ruling.text()))
  protocol.text_replies(text) + protocol.report_replies(report)
}

test "a paper gets the model's text, list and queries, wherever its lines break" (
  drafts: Drafts,
  phrases: List<Phrase>,
  width: Width,
) {
  sample = Sample(drafts, phrases, width)
  expect sample.actual_replies() == sample.replies
}

test "a paper that's sent again with answers gets the model's replies" (
  drafts: Drafts,
  phrases: List<Phrase>,
  width: Width,
  decisions: List<Decision>,
) {
  sample = Sample(drafts, phrases, width, decisions)
  expect sample.actual_replies() == sample.replies
}
