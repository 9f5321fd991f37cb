// The authors in a reference list, which tell a name from the prose around it.
import ./catalog { Entry }
import ./names { Name }
import ./tokens { Token, key_at }
import ./dates

// Each one is kept with a copy of its surname.
const max_given_names = 5

pub type Roster {
  surnames: Set<Text> = Set(),
  lower_case_surnames: Set<Text> = Set(),
  first_initials: Set<(Text, Text)> = Set(),
  given_names: Set<(Text, Text)> = Set(),  // each after its surname
  words: Set<Text> = Set(),
  most_words: Int = 0,
  years_in_names: Set<(Text, Text, Text)> = Set(),  // each between its neighbors, or after ""
}

pub fn Roster.new(entries: [Entry]) -> Roster {
  var roster = Roster {}
  for entry in entries {
    listed = entry.reference else continue
    for name in listed.authors.names { roster.add(name) }
  }

  roster
}

fn Roster.add(edit self, name: Name) {
  @surnames.add(name.surname)
  if name.is_lower_case { @lower_case_surnames.add(name.surname) }
  @first_initials.add((name.surname, name.initials.first_chars(1)))
  for word in name.given.words().list().first_items(max_given_names) {
    @given_names.add((name.surname, word))
  }

  parts = name.surname.split(' ').list()
  for at, word in parts {
    @words.add(word)
    if at + 1 < parts.size and dates.parse_year(word) is not none {
      @years_in_names.add((parts.get(at - 1) else "", word, parts[at + 1]))
    }
  }

  @most_words = max(@most_words, parts.size)
}

// Returns whether the year at `at` belongs to a listed name, such as "1000 Genomes Project".
pub fn Roster.has_year_in_name(self, words: [Token], at: Int) -> Bool {
  next = key_at(words, at + 1).cut(' ').0
  [key_at(words, at - 1), ""].any(
    previous => @years_in_names.has((previous.text(), key_at(words, at).text(), next.text()))
  )
}

// Returns whether the token is part of anyone's surname.
pub fn Roster.has_word(self, token: Token) -> Bool {
  token.key.split(' ').all(word => @words.has(word))
}

pub fn Roster.has_surname(self, name: Name) -> Bool { @surnames.has(name.surname) }

pub fn Roster.has_first_initial(self, name: Name) -> Bool {
  @first_initials.has((name.surname, name.initials.first_chars(1)))
}

// Returns whether the list spells out each of these given names for someone with that surname.
pub fn Roster.has_given_names(self, surname: Str, given: Str) -> Bool {
  given.words().all(word => @given_names.has((surname.text(), word.text())))
}

// Returns the start of the longest listed surname that `tokens` end with.
pub fn Roster.surname_start(self, tokens: [Token]) -> Int? {
  var found: Int? = none, key = "", has_capital = false

  // Each word may be followed by a mark, as in "St. John".
  for at in reverse max(tokens.size - 2 * @most_words, 0)..tokens.size {
    token = tokens[at]
    if names.is_silent(tokens, at) { continue }
    if not @has_word(token) { break }

    key = if key.is_empty() { token.key } else { "{token.key} {key}" }
    has_capital = has_capital or token.is_capitalized()
    if (has_capital and @surnames.has(key)) or @lower_case_surnames.has(key) { found = at }
  }

  found
}
