// Splits an entry's list of authors into their names.
import ./dates
import ./names { Name, initials_of, is_initial, is_initials, is_particle, surname_key }
import ./tokens { Token }

// Anything longer that comes before a date is prose, and not a name.
pub const max_name_tokens = 40

pub fn is_group_word(key: Str) -> Bool {
  key is "collaborators" | "collaboration" | "consortium" | "group" | "team" | "committee"
    | "commission" | "investigators" | "network" | "project"
}

pub fn is_name_part(token: Token) -> Bool { token.is_word or token.key == "'s" }

// The words between two separators. A name takes one phrase, or two if it's inverted.
data Phrase { words: List<Token>, follows_comma: Bool }

fn split_phrases(byline: [Token]) -> List<Phrase> {
  var phrases = List<Phrase>(), phrase = Phrase { words: [], follows_comma: false }
  for token in byline {
    if token.key is "," | ";" | "and" {
      finished = replace(edit phrase, Phrase { words: [], follows_comma: token.key == "," })
      if not finished.words.is_empty() { phrases.push(finished) }
    } else if is_name_part(token) {
      phrase.words.push(token)
    }
  }

  if not phrase.words.is_empty() { phrases.push(phrase) }
  phrases
}

// Returns none if the phrases aren't all people's names, as in "Food and Drug Administration".
// Those who `follow_others` may have their given names first.
pub fn read_people(byline: [Token], follow_others: Bool) -> List<Name>? {
  phrases = split_phrases(byline)
  last = try phrases.last()
  if not phrases.all(phrase => phrase.words.all(word => word.is_capitalized() or is_particle(word)))
      and not phrases.any(phrase => phrase.follows_comma and is_abbreviated(phrase.words)) {
    return none
  }

  has_only_surnames =
    not last.follows_comma and phrases.all(phrase => surname_start(phrase.words) == 0)
  var people = List<Name>(), at = 0, spells_out_names = has_only_surnames or follow_others
  while at < phrases.size {
    words = phrases[at].words
    given = if at + 1 < phrases.size and phrases[at + 1].follows_comma {
      phrases[at + 1].words[..]
    } else {
      []
    }

    split = surname_start(words)
    at += 1
    if not is_abbreviated(given) and name_with_initials(words) is some(name) {
      people.push(name)
    } else if has_only_surnames or (spells_out_names and split > 0 and not is_abbreviated(given)) {
      people.push(try name_of(words[split..], words[..split]))
    } else if given.is_empty() and not people.is_empty() {
      people.push(try name_of(words, []))  // A group may follow the people.
    } else {
      people.push(try inverted_name(words, given))
      spells_out_names = spells_out_names or not is_abbreviated(given)
      at += 1
    }
  }

  people
}

// Returns whether given names are just initials, perhaps with a particle as in "Berg, A. van der".
fn is_abbreviated(given: [Token]) -> Bool {
  given.first() is some(first)
    and is_short(first)
    and given.all(word => is_short(word) or is_particle(word))
}

fn is_short(word: Token) -> Bool { is_initials(word) or dates.is_letter(word.key) }

// Returns where the surname starts in a name such as "Anna van der Berg".
fn surname_start(words: [Token]) -> Int {
  var start = words.size - 1
  while start > 0 and is_particle(words[start - 1]) { start -= 1 }
  start
}

// Reads "Smith JA" or "J. A. Smith".
fn name_with_initials(words: [Token]) -> Name? {
  var start = 0, end = words.size
  while start < end - 1 and is_initial(words[start]) { start += 1 }
  if start > 0 { return name_of(words[start..], words[..start]) }

  while end > 1 and is_initials(words[end - 1]) { end -= 1 }
  if end < words.size { name_of(words[..end], words[end..]) } else { none }
}

// Reads "Smith, John" or "Berg, A. van der".
fn inverted_name(surname: [Token], given: [Token]) -> Name? {
  is_group = surname.count(word => not is_particle(word)) > 2 and not is_abbreviated(given)
  if given.is_empty() or is_group { return none }
  var end = given.size
  while end > 1 and is_particle(given[end - 1]) and not given[end - 1].is_capitalized() { end -= 1 }
  name_of(given[end..] + surname, given[..end])
}

pub fn name_of(surname: [Token], given: [Token]) -> Name? {
  if surname.size > max_name_tokens { return none }
  is_lower_case = not surname.any(word => word.is_capitalized())
  Name {
    surname: surname_key(surname),
    initials: initials_of(given),
    given: names.spelled_out(given),
    is_lower_case,
  }
}
