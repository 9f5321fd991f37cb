// Reads a citation's authors. Nothing marks where they start, so they're read backward from the
// date.
import unicode
import ./names { Authors, Name, initials_of, is_one_capital, is_particle, surname_key }
import ./roster { Roster }
import ./tokens { Token, before, has_space_after, is_tie, key_at }
import ./vocabulary { is_signal_before_answered, is_signal_before_name, openers }

// "(Smith, 2019)" is parenthetical, and "Smith (2019)" is narrative.
pub type Style = parenthetical | narrative

pub data Byline { authors: Authors, start: Int }

data WrittenName { name: Name, start: Int, sure_start: Int, is_listed: Bool, is_inverted: Bool }

// Returns the authors that `tokens` end with.
pub fn read_byline(tokens: [Token], style: Style, roster: Roster) -> Byline? {
  claim if result is some(byline) { 0 <= byline.start <= tokens.size }

  var end = tokens.size
  if key_at(tokens, end - 1) is "'s" | "'" and roster.surname_start(tokens) is none { end -= 1 }
  others = names.others_start(tokens[..end])
  is_shortened = others is not none

  var first = try read_name(tokens[..others else end], style, roster)
  var found: List<Name> = [first.name], is_list = is_shortened, needs_third = false
  loop {
    has_and = found.size == 1 and not is_shortened and key_at(tokens, first.start - 1) == "and"
    end = if has_and { first.start - 1 } else { first.start }
    has_comma = key_at(tokens, end - 1) == ","
    has_slash = key_at(tokens, end - 1) == "/"
    if not has_and and not has_comma and not has_slash { break }
    if has_comma or has_slash { end -= 1 }
    earlier =
      read_name(tokens[..end], style, roster, expects_inverted: first.is_inverted) else break

    // A comma may just end a phrase, as in "In Canada, Smith et al." or "(PCR, Smith et al.".
    could_be_prose = not earlier.is_listed and (style is :narrative or is_acronym(tokens[end - 1]))
    if has_slash or (earlier.is_inverted and first.is_inverted) {
      needs_third = false
    } else if has_and and has_comma {
      // "A, and B" is two clauses, unless it ends a longer list.
      needs_third = key_at(tokens, earlier.start - 1) == ","
      if could_be_prose and not needs_third { break }
    } else if not has_and {
      is_author = if is_list {
        needs_third or not could_be_prose or not first.is_listed
      } else {
        style is :parenthetical and earlier.is_listed
      }

      if not is_author { break }
      needs_third = false
    }

    found.push(earlier.name)
    first = earlier
    is_list = is_list or has_and
  }

  Byline { authors: Authors { names: found.reversed(), is_shortened }, start: first.sure_start }
}

// Returns whether a line that ends with `tokens` may have stopped among a citation's authors, or
// just after them. It has to allow for everything that `read_byline` reads.
pub fn may_continue(tokens: [Token], roster: Roster) -> Bool {
  at = tokens.find_last_where(token => token.key is not "." | "," | "-" | "/" | "'s" | "'")
    else return true
  word = tokens[at]
  if roster.has_word(word) or names.is_few_capitals(word) or names.is_generation(word) {
    return true
  }

  if word.key is "et" | "al" { return true }

  ends_sentence = key_at(tokens, at + 1) == "."
  not ends_sentence
    and (looks_like_name(word)
      or is_particle(word)
      or names.means_others(word.key)
      or word.key is "and" | "his" | "her" | "their")
}

// Returns the name that `all` ends with. Initials after a word that isn't listed, as in "Vitamin
// D", only make a name if the caller `expects_inverted`.
fn read_name(
  all: [Token],
  style: Style,
  roster: Roster,
  expects_inverted: Bool = false,
) -> WrittenName? {
  claim if result is some(found) { 0 <= found.start <= found.sure_start <= all.size }

  suffix = before(all, all.size, ".") - 1
  tokens = if suffix >= 0 and names.is_generation(all[suffix]) {
    all[..before(all, suffix, ",")]
  } else {
    all
  }

  last = try tokens.last()
  listed_start = roster.surname_start(tokens)
  if listed_start is none {
    if read_inverted_name(tokens, roster, expects_inverted) is some(inverted) { return inverted }
    if not looks_like_name(last) { return none }
  }

  start = whole_surname_start(tokens, listed_start else (tokens.size - 1))
  surname = surname_key(tokens[start..])
  given = tokens[given_start(tokens[..start])..start]
  initials = match style {
    :parenthetical => initials_of(given)
    :narrative => initials_in_sentence(given, surname, roster)
  }

  // A word is only surely part of the name if the list shows that it is. Nothing does in
  // "(Japan Wu, 2020)" if the author is J. Wu, or in "(Source World Bank, 2020)", since any
  // initials fit an author who's listed without them.
  name = Name { surname, initials }
  is_unconfirmed = if roster.has_first_initial(name) {
    style is :parenthetical and not roster.has_given_names(surname, names.spelled_out(given))
  } else {
    roster.has_first_initial(Name { surname })
  }

  WrittenName {
    name,
    start: start - given.size,
    sure_start: if is_unconfirmed { start } else { start - given.size },
    is_listed: listed_start == start,
    is_inverted: false,
  }
}

// Steps back from a surname's last part over the "van" of "van Dam" or the "Lloyd–" of
// "Lloyd–Jones".
fn whole_surname_start(tokens: [Token], last_part: Int) -> Int {
  claim if last_part >= 0 { 0 <= result <= last_part }

  var start = last_part
  while start > 0 {
    if is_particle(tokens[start - 1]) {
      start -= 1
    } else if start > 1 and is_tie(tokens, start - 1) and looks_like_name(tokens[start - 2]) {
      start -= 2
    } else {
      break
    }
  }

  start
}

// Reads a surname that's followed by initials, as in "Smith JA" or "Smith, J. A.".
fn read_inverted_name(tokens: [Token], roster: Roster, may_be_unlisted: Bool) -> WrittenName? {
  var split = tokens.size
  loop {
    word = before(tokens, split, ".") - 1
    if word < 0 or not names.is_few_capitals(tokens[word]) { break }
    split = word
  }

  if split == tokens.size { return none }
  end = before(tokens, split, ",")
  listed_start = roster.surname_start(tokens[..end])
  if listed_start is none
      and not (may_be_unlisted and end > 0 and looks_like_name(tokens[end - 1])) {
    return none
  }

  start = whole_surname_start(tokens, listed_start else (end - 1))
  name = Name { surname: surname_key(tokens[start..end]), initials: initials_of(tokens[split..]) }
  WrittenName {
    name,
    start,
    sure_start: start,
    is_listed: listed_start == start,
    is_inverted: true,
  }
}

// Returns the start of the initials and capitalized words that `tokens` end with.
fn given_start(tokens: [Token]) -> Int {
  var start = tokens.size
  while start > 0 {
    period = before(tokens, start, "-") - 1
    if period > 0 and tokens[period].key == "." and is_one_capital(tokens[period - 1]) {
      start = period - 1
    } else if start < tokens.size
        and is_tie(tokens, start - 1)
        and looks_like_name(tokens[start - 2]) {
      start -= 2
    } else if looks_like_name(tokens[start - 1]) or is_coauthors_a(tokens, start - 1) {
      start -= 1
    } else {
      break
    }
  }

  start
}

// Returns the start of the words that `tokens` end with and that could lead a longer name, as
// "Kenya", "Kenya's", "J.-P.", "Wm." and "COVID-19" could. That's more than `given_start` takes,
// since a doubt is enough.
pub fn stray_words_start(tokens: [Token]) -> Int {
  claim 0 <= result <= tokens.size

  var start = tokens.size
  loop {
    var end = start
    if is_tie(tokens, end - 1) or key_at(tokens, end - 2) == "." { end = before(tokens, end, "-") }
    if key_at(tokens, end - 1) is "." | "'s" | "'" { end -= 1 }
    if is_tie(tokens, end - 2) and key_at(tokens, end - 1).to_u64() is not none { end -= 2 }
    if end < 1 or not could_be_in_name(tokens[end - 1]) { return start }
    start = end - 1
  }
}

fn could_be_in_name(word: Token) -> Bool {
  word.is_capitalized() and (is_one_capital(word) or not is_signal_before_name(word))
}

// Returns whether a word other than "see", "also", "e.g." or "cf." stands before the names at
// `start`, and isn't set off from them. Marks such as those of "Dept." and "[WHO]" don't do that.
pub fn follows_word(tokens: [Token], start: Int) -> Bool {
  for at in reverse 0..start {
    key = tokens[at].key
    if key is "," | ":" | ";" | "(" | "[" or is_signal_before_answered(key) { return false }
    if tokens[at].is_word or key == "and" { return not ends_e_g(tokens, at) }
  }

  false
}

// Returns whether the token at `at` is the "g" of "e.g.", and not that of "E. G." or "J.E.G.".
fn ends_e_g(tokens: [Token], at: Int) -> Bool {
  tokens[at].key == "g"
    and key_at(tokens, at - 2) == "e"
    and directly_follows_period(tokens, at)
    and not (directly_follows_period(tokens, at - 2) and key_at(tokens, at - 4).size == 1)
}

fn directly_follows_period(tokens: [Token], at: Int) -> Bool {
  key_at(tokens, at - 1) == "." and not has_space_after(tokens, at - 1)
}

// The "A" of "Smith and A Wu" is an initial, though "A" often just starts a sentence.
fn is_coauthors_a(tokens: [Token], at: Int) -> Bool {
  tokens[at].text == "A" and key_at(tokens, at - 1) is "and" | "," | "/"
}

// In a sentence, a capitalized word before a surname may be "Later" as easily as "Laura". So it
// only counts if it leads a middle initial, and the list has someone whom it would fit.
fn initials_in_sentence(given: [Token], surname: Str, roster: Roster) -> Text {
  initial = (given.find_where(token => token.key == ".") else return "") - 1
  if initial > 0 {
    initials = initials_of(given[initial - 1..])
    if roster.has_first_initial(Name { surname, initials }) { return initials }
  }

  initials_of(given[initial..])
}

fn looks_like_name(token: Token) -> Bool {
  token.is_capitalized() and not openers.has(token.key) and not token.has_digit()
}

fn is_acronym(token: Token) -> Bool { token.text == unicode.upper(token.text) }
