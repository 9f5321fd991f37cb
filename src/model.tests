// A plain model of the rules in SPEC.md and NOTES.md, for tests to compare the server with. It
// works on what an author meant, so it reads no text, and it calls none of the server's code.

pub table Surname | listed: Str                  | cited: Str                     | is_organization: Bool {
  adams           | "Adams"                      | "Adams"                        | false
  berg            | "van der Berg"               | "van der Berg"                 | false
  muller          | "Müller"                     | "Muller"                       | false
  oneil           | "O’Neil-Wu"                  | "O'Neil-Wu"                    | false
  agency          | "Food & Drug Administration" | "Food and Drug Administration" | true
}

pub table Given | initials: Str | dotted: Str | spelled: Str {
  unknown       | ""            | ""          | ""
  john          | "J"           | "J."        | "John"
  john_a        | "JA"          | "J. A."     | "John A."
  karen         | "K"           | "K."        | "Karen"
}

pub data Person { surname: Surname, given: Given }

pub data Team { people: List<Person>, has_et_al: Bool = false }

pub table Year  | year: Str  | letter: Str | original: Str | text: Str {
  plain         | "2019"     | ""          | ""            | "2019"
  a             | "2019"     | "a"         | ""            | "2019a"
  b             | "2019"     | "b"         | ""            | "2019b"
  reprint       | "2019"     | ""          | "1867"        | "1867/2019"
  other_reprint | "2019"     | "a"         | "1900"        | "1900/2019a"
  earlier       | "2018"     | ""          | ""            | "2018"
  undated       | "n.d."     | ""          | ""            | "n.d."
  in_press      | "in press" | ""          | ""            | "in press"
}

// The ways to write a reprint's two years.
pub type Spelling = slash | bracket_first | bracket_last

pub fn Year.spelled(self, spelling: Spelling) -> Text {
  if @original == "" { return @text }
  match spelling {
    :slash => @text
    :bracket_first => "[{@original}] {@year}{@letter}"
    :bracket_last => "{@year}{@letter} [{@original}]"
  }
}

pub table Title | text: Str {
  ants          | "On ants"
  ants_and_bees | "On ants and bees"
  c_plus_plus   | "On C++"
  c_sharp       | "On C#"
}

pub type Doi = x | y

pub data Source { team: Team, year: Year, title: Title?, doi: Doi? }

// `source` is none if the entry has no date. `printed` names the authors where `text` has dashes.
pub data Listing { text: Text, printed: Text, source: Source? }

fn agree(a: Person, b: Person) -> Bool {
  shared = min(a.given.initials.size, b.given.initials.size)
  a.surname == b.surname and a.given.initials[..shared] == b.given.initials[..shared]
}

fn Team.could_number(self, count: Int) -> Bool {
  if @has_et_al { count >= 3 and count > @people.size } else { count == @people.size }
}

fn could_be_same(a: Team, b: Team) -> Bool {
  (any count in 1..10 { a.could_number(count) and b.could_number(count) })
    and every at in 0..min(a.people.size, b.people.size) { agree(a.people[at], b.people[at]) }
}

fn fits(team: Team, cited: Year, source: Source) -> Bool {
  listed = source.year
  could_be_same(team, source.team)
    and cited.year == listed.year
    and ["", listed.letter].has(cited.letter)
    and (cited.original == listed.original or [cited.original, listed.original].has(""))
}

// Whatever two entries share, anything that both give has to be the same.
fn could_be_one_work(a: Source, b: Source) -> Bool {
  a.year.year == b.year.year
    and (a.year.original == b.year.original or [a.year.original, b.year.original].has(""))
    and (a.title == b.title or a.title is none or b.title is none)
    and could_be_same(a.team, b.team)
    and (a.doi == b.doi or a.doi is none or b.doi is none)
}

fn repeats(a: Source, b: Source) -> Bool {
  (a.doi is not none and a.doi == b.doi) or (a.title is not none and a.title == b.title)
}

// An answer from the office, which is a "keep" if it has no `entry`.
pub data Ruling { line: Int?, entry: Int?, quoted: Text }

pub fn Ruling.text(self) -> Text {
  place = if @line is some(line) { "line {line} " } else { "" }
  verdict = if @entry is some(entry) { "entry {entry + 1}" } else { "keep" }
  "{place}{verdict}: {@quoted}"
}

// A citation as a query quotes it. Any `pages` start with their comma.
pub data Quote { line: Int, cited: Text, pages: Text }

// The works that a citation fits, and any entry that it was given instead.
data Cited { found: List<Int>, entry: Int? = none }

// A work goes by the position of its first entry.
pub type Model {
  listings: List<Listing>,
  works: List<Int> = [],
  order: List<Int> = [],
  queries: Text = "",
  rulings: List<Ruling>,
  used: List<Int> = [],
  pub readonly queried: List<Quote> = [],
  history: List<Cited> = [],
  enclosed: List<Cited> = [],  // in the parentheses that are open
}

pub fn Model.new(listings: [Listing], rulings: [Ruling] = []) -> Model {
  var model = Model { listings, rulings }
  for at, listing in listings { model.works.push(model.original_of(listing) else at) }
  model
}

fn Model.original_of(self, listing: Listing) -> Int? {
  added = try listing.source
  for at, work in @works {
    agrees = every other in 0..@works.size {
      @works[other] != work
        or (@listings[other].source is some(source) and could_be_one_work(added, source))
    }

    if agrees and @listings[at].source is some(source) and repeats(added, source) { return work }
  }

  none
}

pub fn Model.works_for(self, team: Team, year: Year) -> List<Int> {
  var found = List<Int>()
  for at, listing in @listings {
    if listing.source is some(source) and fits(team, year, source) { found.push_unique(@works[at]) }
  }

  found
}

fn Model.ruling_on(self, is_authorless: Bool, quote: Quote) -> Int? {
  covering = List.filled_by(@rulings.size, at => at).filter(at => {
    Ruling { line, entry, quoted } = @rulings[at]
    [quote.cited, quote.cited + quote.pages].has(quoted)
      and (line == quote.line or (line is none and (entry is none or not is_authorless)))
  })

  try covering.max_by(at => (@rulings[at].line is not none, @rulings[at].quoted.size, at))
}

fn Model.number(edit self, work: Int) -> Int? {
  @order.push_unique(work)
  (try @order.find(work)) + 1
}

// Notes any query that the citation has, and returns any number that it gets.
pub fn Model.cite(edit self, team: Team, year: Year, quote: Quote, is_refused: Bool) -> Int? {
  found = if is_refused { List<Int>() } else { @works_for(team, year) }
  @settle(Cited { found }, team.people.is_empty(), quote)
}

pub fn Model.cite_again(edit self, quote: Quote) -> Int? {
  @settle(@history.last() else Cited { found: [] }, false, quote)
}

// After several citations of several works, an "ibid." could mean any of them.
pub fn Model.close_parentheses(edit self) {
  found = List
    .filled_by(@works.size, at => at)
    .filter(work => @enclosed.any(cited => cited.found.has(work)))
  if @enclosed.size > 1 and found.size > 1 { @history.push(Cited { found }) }
  @enclosed.clear()
}

fn Model.settle(edit self, cited: Cited, is_authorless: Bool, quote: Quote) -> Int? {
  found = cited.found
  ruling = if found.size == 1 { none } else { @ruling_on(is_authorless, quote) }
  entry = if ruling is some(at) { @rulings[at].entry } else { cited.entry }
  @history.push(Cited { found, entry })
  @enclosed.push(cited)
  if found is [work] { return @number(work) }

  @queried.push(quote)
  (line, quoted) = (quote.line, quote.cited + quote.pages)
  if ruling is some(at) { @used.push(at) }
  if ruling is not none or entry is not none {
    @queries.add("ANSWERED {Ruling { line, entry, quoted }.text()}\n")
    return @number(@works[try entry])
  }

  heading = if is_authorless {
    "authorless line {line}"
  } else if found.is_empty() {
    "missing line {line}"
  } else {
    "ambiguous line {line} entries {found.map(work => "{work + 1}").join(",")}"
  }

  @queries.add("QUERY {heading}: {quoted}\n")
  none
}

// Returns the replies that follow the text.
pub fn Model.report(self) -> Text {
  var replies = ""
  for at, work in @order { replies.add("REF {at + 1} {@listings[work].printed}\n") }
  replies.add(@queries)
  for at, listing in @listings {
    if @order.has(at) { continue }
    if listing.source is none {
      replies.add("QUERY unreadable entry {at + 1}: {listing.printed}\n")
    } else if @works[at] != at {
      replies.add("MERGED entry {at + 1} into entry {@works[at] + 1}: {listing.printed}\n")
    } else {
      replies.add("QUERY uncited entry {at + 1}: {listing.printed}\n")
    }
  }

  for at, ruling in @rulings {
    if not @used.has(at) {
      replies.add("QUERY unused answer {at + 1}: {ruling.quoted}\n")
    }
  }

  replies + "DONE\n"
}
