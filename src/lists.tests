// Generates reference lists, in several styles and with many entries that are nearly the same.
import ./helpers { catalog_of, paper_of, pick }
import ./model { Doi, Given, Listing, Model, Person, Source, Spelling, Team, Title, Year }
import ./protocol

type Coauthors = List<Person> where it.size <= 3

// How an entry's or a citation's authors differ from those of another entry.
pub type Variation =
  | same
  | surnames_only
  | first_et_al
  | two_et_al
  | reversed
  | joined_by(Person)
  | namesake(Given)
  | others(Person, Coauthors)

pub fn vary(team: Team, variation: Variation) -> Team {
  people = team.people
  varied = match variation {
    :same => team
    :surnames_only => Team {
      ..team,
      people: people.map(person => Person { ..person, given: :unknown }),
    }
    :first_et_al => Team { people: people.first_items(1), has_et_al: true }
    :two_et_al => Team { people: people.first_items(2), has_et_al: true }
    :reversed => Team { ..team, people: people.reversed() }
    :joined_by(person) => Team { ..team, people: people.first_items(4) + [person] }
    :namesake(given) => Team { ..team, people: [Person { ..people[0], given }] + people[1..] }
    :others(first, rest) => Team { people: [first] + rest }
  }

  // An organization has no initials and no coauthors.
  leader = varied.people[0]
  if leader.surname.is_organization {
    return Team { people: [Person { ..leader, given: :unknown }] }
  }

  Team { ..varied, people: varied.people.filter(person => not person.surname.is_organization) }
}

// Joins names as in "A and B", "A, B, and C" or "A, B, et al.".
pub fn join_names(names: [Text], conjunction: Str, has_et_al: Bool) -> Text {
  last = names.size - 1
  if has_et_al {
    return "{names.join(", ")}{if last > 0 { "," } else { "" }} et al."
  }

  if last == 0 { return names[0] }
  "{names[..last].join(", ")}{if last > 1 { "," } else { "" }} {conjunction} {names[last]}"
}

type Style = apa | harvard | chicago | cse | dateless

// An entry gives everyone's initials or no one's. It needs them before "et al.", since "Adams,
// Müller, et al." could start with someone called Müller Adams.
fn as_listed(team: Team) -> Team {
  has_none = team.people.all(person => person.given is :unknown)
  if has_none and (team.people.size == 1 or not team.has_et_al) { return team }
  people = team.people.map(person => if person.given is :unknown {
    Person { ..person, given: :john }
  } else {
    person
  })

  Team { ..team, people }
}

table Dashes | text: Str {
  em         | "———"
  three_em   | "⸻"
  two_em     | "⸺"
  bars       | "―――"
  hyphens    | "---"
  underline  | "______"
}

// In Chicago's style, dashes stand for the authors above, and any others follow them.
fn byline(team: Team, draft: Draft, above: Team?) -> Text {
  style = draft.style
  names = List.filled_by(team.people.size, at => {
    Person { surname, given } = team.people[at]
    match style {
      _ if given is :unknown => "{surname.listed}"
      :chicago if at > 0 => "{given.spelled} {surname.listed}"
      :chicago => "{surname.listed}, {given.spelled}"
      :cse => "{surname.listed} {given.initials}"
      :apa | :harvard | :dateless => "{surname.listed}, {given.dotted}"
    }
  })

  if style is :chicago and above is some(repeated) {
    if repeated == team { return draft.dashes.text }
    if not repeated.has_et_al and team.people.starts_with(repeated.people) {
      rest = names[repeated.people.size..]
      return join_names([draft.dashes.text.text()] + rest, "and", team.has_et_al)
    }
  }

  written = join_names(names, if style is :apa { "&" } else { "and" }, team.has_et_al)
  if style is :cse { written.replace("et al.", "and others") } else { written }
}

// The marks that may stand around a DOI.
table Frame | before: Str | after: Str {
  bare      | ""          | ""
  period    | ""          | "."
  comma     | ""          | ","
  semicolon | ""          | ";"
  round     | "("         | ")."
  square    | "["         | "]"
  angled    | "<"         | ">"
}

fn write_entry(source: Source, draft: Draft, authors: Str) -> Text {
  Draft { style, spelling, frame, .. } = draft
  date = source.year.spelled(spelling)
  title = source.title.map(known => " {known.text}.") else ""
  doi = source.doi.map(known => " {frame.before}doi:10.1/{known.name}{frame.after}") else ""
  match style {
    :apa => "{authors} ({date}).{title}{doi.replace("doi:", "https://doi.org/")}"
    :harvard => "{authors}, {date}.{title.upper_ascii()}{doi.upper_ascii()}"
    :chicago => "{authors.trim_suffix(".")}. {date}.{title}{doi}"
    :cse => "{authors.trim_suffix(".")}. {date}.{title}{doi.replace("doi:", "doi: ")}"
    :dateless => "{authors}{title}{doi}"
  }
}

// `draw` chooses the earlier entry whose authors are varied.
pub data Draft {
  draw: u8,
  variation: Variation,
  year: Year,
  title: Title?,
  doi: Doi?,
  frame: Frame,
  dashes: Dashes,
  style: Style,
  spelling: Spelling,
}

pub type Drafts = List<Draft> where it.size <= 12

// Returns one of the readable entries, or a work by three authors if there are none.
pub fn pick_source(listings: [Listing], draw: u8) -> Source {
  sources = listings.filter_map(listing => listing.source)
  if not sources.is_empty() { return pick(sources, draw) }
  people = model.Surname.all[..3].map(surname => Person { surname, given: :john })
  Source { team: Team { people }, year: :plain, title: none, doi: none }
}

pub fn write_list(drafts: [Draft]) -> List<Listing> {
  var listings = List<Listing>(), authors = ""
  for draft in drafts {
    Draft { draw, variation, year, title, doi, style, .. } = draft
    source = Source {
      team: as_listed(vary(pick_source(listings, draw).team, variation)),
      year,
      title,
      doi,
    }

    written = byline(source.team, draft, listings.last()?.source?.team)
    authors = written.replace(draft.dashes.text, authors)
    text = write_entry(source, draft, written)
    listings.push(
      if style is :dateless {
        Listing { text, printed: text, source: none }
      } else {
        Listing { text, printed: write_entry(source, draft, authors), source }
      }
    )
  }

  listings
}

test "each entry is merged, uncited or unreadable, as the model says" (drafts: Drafts) {
  listings = write_list(drafts)
  report = paper_of(listings.map(listing => listing.text)).report()
  expect protocol.report_replies(report) == Model(listings).report()
}
