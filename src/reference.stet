// Reads the authors and the date of one entry in a reference list.
import ./dates { Date, read_listed_date }
import ./names { Authors, Name, is_few_capitals }
import ./people { is_name_part, is_organization_word, max_name_tokens, name_of, read_people }
import ./tokens { Token, key_at }

pub data Reference {
  authors: Authors,
  date: Date,
  wording: Text,  // the words after the date, apart from the DOI
  title: Text,    // the first of those words, with any colon among them
  doi: Text?,
  date_start: Int,     // a byte offset in the entry as it was sent
  dashes_start: Int?,  // likewise, of any dashes that stand for the authors above
}

pub spec fn differ(a: Reference, b: Reference) -> Bool {
  not names.could_be_one_team(a.authors, b.authors)
    or (a.doi is some(doi) and b.doi is some(other) and doi != other)
    or (a.date.original != "" and b.date.original != "" and a.date.original != b.date.original)
    or have_different_titles(a, b)
}

spec fn have_different_titles(a: Reference, b: Reference) -> Bool {
  opaque
  a.wording != b.wording and not shortens(a.title, b.title) and not shortens(b.title, a.title)
}

pub spec fn is_repeat(a: Reference, b: Reference) -> Bool {
  (a.doi is some(doi) and b.doi == doi) or (a.wording != "" and a.wording == b.wording)
}

// Returns whether two entries of the same year have different authors, DOIs, editions or titles.
// Titles count even under one DOI, since a chapter is often listed with its book's.
pub fn Reference.contradicts(self, other: Reference) -> Bool {
  claim result == differ(self, other)

  not @authors.fits(other.authors)
    or (@doi is not none and other.doi is not none and @doi != other.doi)
    or not @date.could_be_edition(other.date)
    or not (@wording == other.wording
      or shortens(@title, other.title)
      or shortens(other.title, @title))
}

// An entry may leave out its subtitle, or its whole title.
fn shortens(title: Str, full: Str) -> Bool {
  title.is_empty() or title == full or full.starts_with("{title} :")
}

pub fn Reference.repeats(self, other: Reference) -> Bool {
  claim result == is_repeat(self, other)

  (@doi is not none and @doi == other.doi)
    or (not @wording.is_empty() and @wording == other.wording)
}

// `previous` has the authors of the entry above, which a row of dashes stands for.
pub fn parse(text: Str, previous: Authors? = none) -> Reference? {
  all = tokens.split(text)
  for at in 1..all.size {
    (date, end) = read_listed_date(all, at) else continue
    if are_initials(all, at, end) or runs_on_to_organization(all, at, end) { continue }
    byline = without_asides(all[..at])
    (opening, named) = read_opening(byline)
    authors = try authors_after(opening, named, previous)
    rest = tokens.visible(text[all[end - 1].end..])
    details = tokens.split(rest.words().filter(word => not is_doi_part(word)).join(" "))
    wording = keys_of(details.filter(is_wording))
    return Reference {
      authors,
      date,
      wording,
      title: title_of(details),
      doi: find_doi(rest),
      date_start: all[at].start,
      dashes_start: if opening.is_written_out { byline[0].start } else { none },
    }
  }

  none
}

// Returns whether what looks like "n.d." is part of a name, as in "Smith, N. D. (2020)".
fn are_initials(all: [Token], start: Int, end: Int) -> Bool {
  all[start].text == "N"
    and all[start + 2].text == "D"
    and all[start - 1].key is not "(" | "["
    and not is_full_stop(all, start - 1)
    and has_only_names_before_date(all, end)
}

// Returns whether the tokens after a year finish an organization's name, and lead to the real date,
// as in "GBD 2019 Risk Factors Collaborators (2020)". Other coauthors may come between them.
fn runs_on_to_organization(all: [Token], start: Int, end: Int) -> Bool {
  if all.get(end)?.is_word != true { return false }
  for at in end..min(end + max_name_tokens, all.size) {
    if all[at].key is "." | "(" { break }
    if not is_organization_word(all[at].key) { continue }
    var date = at + 1
    while key_at(all, date) is "." | "," | "(" | ")" or is_role(key_at(all, date)) { date += 1 }
    if dates.read_date(all, date) is not none { return true }

    is_among_coauthors = tokens.next_item(all, at + 1) is not none
      and all[..start].last_items(max_name_tokens).last_where(token => not token.is_word)?.key
        is some("," | ";")
    if is_among_coauthors and has_only_names_before_date(all, at + 1) { return true }
  }

  false
}

// Returns whether a date comes from `start` on, before any new sentence does.
fn has_only_names_before_date(all: [Token], start: Int) -> Bool {
  for at in start..all.size {
    if dates.read_date(all, at) is not none {
      return not all[at - 1].is_word or all[at - 1].key == "and" or is_few_capitals(all[at - 1])
    }

    if is_full_stop(all, at - 1) and all[at].is_capitalized() and not is_few_capitals(all[at]) {
      break
    }
  }

  false
}

fn is_full_stop(all: [Token], at: Int) -> Bool {
  key_at(all, at) == "."
    and all.get(at - 1) is some(word)
    and not is_few_capitals(word)
    and not names.is_particle(word)
}

// Drops "Jr.", "editors" and anything in brackets, such as "(Eds.)".
fn without_asides(byline: [Token]) -> List<Token> {
  var kept = List<Token>(), is_bracketed = false
  for token in byline {
    if token.key is "(" | "[" { is_bracketed = true }
    if not (is_bracketed or is_role(token.text) or names.is_generation(token)) { kept.push(token) }
    if token.key is ")" | "]" { is_bracketed = false }
  }

  kept
}

pub fn is_role(word: Str) -> Bool {
  word is "ed" | "eds" | "editor" | "editors" | "trans" | "comp" | "comps"
}

pub fn is_dash(token: Token) -> Bool { token.key is "-" | "_" }

// How a byline starts. Dashes are written out if they seem to stand for the authors above, since
// the entry may be moved. To be read as those authors they need more: any words after them have to
// be coauthors. Otherwise those words are read as the entry's own authors. `stray_period` is the
// one form that's read but not written out, which README.md gives as a limit.
table Opening  | is_written_out: Bool {
  name         | false  // "Wu, K.", or with a bullet, "- Wu, K."
  dashes_alone | true   // "———."
  coauthors    | true   // "———, and K. Lee" or "——— et al."
  other_words  | true   // "——— with K. Lee" or "———. Letters"
  stray_period | false  // "——— ., and K. Lee"
}

// Also returns the tokens that follow any dashes and their period.
fn read_opening(byline: [Token]) -> (Opening, [Token]) {
  dashes = byline.find_where(token => not is_dash(token)) else byline.size
  has_period = key_at(byline, dashes) == "."
  rest = byline[if has_period { dashes + 1 } else { dashes }..]
  if dashes == 0 { return (:name, rest) }
  if not rest.any(token => token.is_word) { return (:dashes_alone, rest) }

  // After a space, a period may start a name, as in "- .NET Team".
  is_period_apart = has_period and tokens.has_space_after(byline, dashes - 1)
  opening: Opening = if rest[0].key is "," | ";" | "and" | "et" {
    if is_period_apart { :stray_period } else { :coauthors }
  } else if (has_period or rest[0].text == "with") and not is_period_apart {
    :other_words
  } else {
    :name
  }

  (opening, rest)
}

fn authors_after(opening: Opening, rest: [Token], previous: Authors?) -> Authors? {
  match opening {
    :name | :other_words => read_authors(rest, leader: none)
    :dashes_alone => previous
    :coauthors | :stray_period => add_coauthors(previous, rest)
  }
}

// Returns the `previous` authors and then the coauthors in `rest`, which follows dashes.
fn add_coauthors(previous: Authors?, rest: [Token]) -> Authors? {
  above = try previous
  if above.is_shortened { return none }
  if names.others_start(rest) == 0 { return Authors { ..above, is_shortened: true } }
  more = try read_authors(rest[tokens.next_item(rest, 0) else 0..], leader: above.names[0])
  Authors { ..more, names: above.names + more.names }
}

fn read_authors(byline: [Token], leader: Name?) -> Authors? {
  start = try byline.find_where(token => token.is_word and token.text != "The")
  written = byline[start..=try byline.find_last_where(is_name_part)]
  others = names.others_start(written)
  named = written[..others else written.size]
  if named.is_empty() { return none }
  var found = read_people(named, leader) else [try name_of(named, [])]
  found.shrink_to_fit()  // A list may keep a million names.
  Authors { names: found, is_shortened: others is not none }
}

// Most marks depend on the style, but those of "C++" and "C#" are part of the word.
fn is_wording(token: Token) -> Bool { token.is_word or token.key is "and" | "+" | "#" }

fn keys_of(words: [Token]) -> Text { words.map(word => word.key).join(" ") }

fn title_of(details: [Token]) -> Text {
  // The date's own parentheses may hold more, as in "(2019, May 4)".
  bracket = details.find_where(token => token.key is "(" | ")") else 0
  rest = if key_at(details, bracket) == ")" { details[bracket..] } else { details[..] }
  from_title = rest[rest.find_where(is_wording) else rest.size..]
  end = from_title.find_where(token => token.key is "." | "," | "?" | "!" | "(" | "[")
  keys_of(
    from_title[..end else from_title.size].filter(token => is_wording(token) or token.key == ":")
  )
}

const marks_around_doi = ascii_set(".,;()[]<>")

fn is_doi_part(word: Str) -> Bool {
  doi_in(word) is not none or word.trim_chars(marks_around_doi).equals_no_case_ascii("doi:")
}

fn find_doi(details: Str) -> Text? { details.words().filter_map(word => doi_in(word)).first() }

fn doi_in(word: Str) -> Text? {
  link = word.trim_chars(marks_around_doi).lower_ascii()
  (before, after) = link.cut_text("10.")
  (registrant, item) = (try after).cut('/')
  if not (before.is_empty() or before.contains("doi")) or registrant.to_u64() is none {
    return none
  }

  "10.{registrant}/{try item}"
}
