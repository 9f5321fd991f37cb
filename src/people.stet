// Splits an entry's list of authors into their names.
import unicode
import ./dates
import ./names { Name, initials_of, is_few_capitals, is_one_capital, is_particle, surname_key }
import ./tokens { Token, key_at }

// Anything longer that comes before a date is prose, and not a name.
pub const max_name_tokens = 40

pub fn is_organization_word(key: Str) -> Bool {
  key is "collaborators" | "collaboration" | "consortium" | "group" | "team" | "committee"
    | "commission" | "investigators" | "network" | "project"
}

pub fn is_name_part(token: Token) -> Bool { token.is_word or token.key == "'s" }

// The words between two separators. A name takes one phrase, or two if it's inverted.
data Phrase {
  words: List<Token> = [],
  follows_comma: Bool,
  first_period: Int? = none,  // how many of the words come before it
}

fn split_phrases(byline: [Token], follows_comma: Bool) -> List<Phrase> {
  var phrases = List<Phrase>(), phrase = Phrase { follows_comma }
  for at, token in byline {
    is_separator = token.key is "," | ";" | "and"
    if is_separator or starts_credit(byline, at) {
      finished = replace(edit phrase, Phrase { follows_comma: token.key == "," })
      if not finished.words.is_empty() { phrases.push(finished) }
    }

    if token.key == "." {
      phrase.first_period = phrase.first_period else phrase.words.size
    } else if not is_separator and is_name_part(token) and not is_ordinal_suffix(byline, at) {
      phrase.words.push(token)
    }
  }

  // A last initial's period isn't part of the byline.
  if phrase.words is [word] and must_be_initials(word) { phrase.first_period = 1 }
  if not phrase.words.is_empty() { phrases.push(phrase) }
  phrases
}

// After initials, "for the ABC Study Group" needs no comma.
fn starts_credit(byline: [Token], at: Int) -> Bool {
  (key_at(byline, at), key_at(byline, at + 1)) is ("for", "the") | ("on", "behalf")
    and byline.get(tokens.before(byline, at, ".") - 1) is some(word)
    and (is_few_capitals(word) or word.key == "al")
    and is_organization_word(key_at(byline, byline.size - 1))
}

// Returns whether the token at `at` is the "3rd" of "Smith J 3rd".
fn is_ordinal_suffix(byline: [Token], at: Int) -> Bool {
  byline[at].key is "2nd" | "3rd" | "4th" | "5th"
    and key_at(byline, at + 1) is "" | "," | ";" | "and"
}

// How a list writes its first name: as "Wu K" or "K. Wu", as "Wu, K." or as "Wu, Ken".
type Layout = one_phrase | abbreviated | spelled_out

// Returns none if the byline is one organization's name, as "Food and Drug Administration" is.
// With a `leader`, it has just that author's coauthors.
pub fn read_people(byline: [Token], leader: Name?) -> List<Name>? {
  phrases = split_phrases(byline, follows_comma: leader is not none)
  if phrases.is_empty() { return none }

  var people = List<Name>()
  if are_surnames(phrases) {
    for Phrase { words, .. } in phrases {
      people.push(try (name_with_initials(words) else name_of(words, [])))
    }

    return people
  }

  var layout = Layout.spelled_out, at = 0
  if leader is none {
    (first, found) = try read_first(phrases)
    people.push(first)
    layout = found
    at = if layout is :one_phrase { 1 } else { 2 }
  } else if leader?.given == "" and phrases.any(phrase => phrase.ends_with_bare_initials()) {
    layout = :one_phrase
  }

  if not starts_with_person(phrases, at, leader) { return none }
  while at < phrases.size {
    if is_suffix(phrases[at..]) {
      at += 1
    } else if is_inverted(phrases[at..], layout) and not may_be_three(phrases, layout) {
      people.push(try inverted_name(phrases[at].words, phrases[at + 1].words))
      at += 2
    } else {
      people.push(try coauthor(phrases[at].words.last_items(max_name_tokens), layout))
      at += 1
    }
  }

  people
}

// Returns whether the list is written as "Smith, Jones & Lee" is, and not as "Smith, J., & Lee".
fn are_surnames(phrases: [Phrase]) -> Bool {
  is_in_capitals = phrases[0].words.all(is_all_capitals)
  not phrases[phrases.size - 1].follows_comma
    and are_plain(phrases[0].words)
    and phrases.all(phrase => {
      last = phrase.words[phrase.words.size - 1]
      is_given = must_be_initials(last)
        or (is_few_capitals(last) and last.key.size == 2 and not is_in_capitals)
      surname_start(phrase.words) == 0
        and last.is_capitalized()
        and not (phrase.follows_comma and is_given)
    })
}

fn read_first(phrases: [Phrase]) -> (Name, Layout)? {
  words = phrases[0].words
  if name_with_initials(words) is some(name) {
    if not is_inverted(phrases, :abbreviated) { return (name, :one_phrase) }
  } else if name_with_long_initials(words) is some(name)
      and phrases.any(phrase => phrase.ends_with_bare_initials()) {
    return (name, :one_phrase)
  }

  given = try phrases.get(1)
  layout: Layout = if given.may_be_initials() { :abbreviated } else { :spelled_out }
  if not given.follows_comma or (layout is :spelled_out and has_too_many_words(words)) {
    return none
  }

  (try inverted_name(words, given.words), layout)
}

// Returns whether the phrases before `coauthors` are a person's name. An organization's may start
// like one, as in "US EPA, Office of Water" or "Canada, Parliament, House of Commons".
fn starts_with_person(phrases: [Phrase], coauthors: Int, leader: Name?) -> Bool {
  // Only a word in lower case raises that doubt, and initials as in "hooks, b." settle it.
  if phrases.all(phrase => are_plain(phrase.words))
      or phrases.any(phrase => phrase.follows_comma and phrase.may_be_initials()) {
    return true
  }

  (first, rest) = (phrases[..coauthors], phrases[coauthors..])
  not rest.is_empty()
    and could_be_person(first)
    and not runs_into_title(first, rest)
    and (has_initials(first, leader) or look_like_coauthors(rest))
}

// "Wu, Ken" and "do Carmo A" could, but "Save the Children UK" couldn't.
fn could_be_person(name: [Phrase]) -> Bool {
  name.all(phrase => are_plain(phrase.words))
    or (name is [only]
      and only.ends_with_bare_initials()
      and surname_start(only.words[..only.words.size - 1]) == 0)
}

// "Wu K" and "Wu KA" have initials, but "US EPA" doesn't. With a `leader`, `name` is empty.
fn has_initials(name: [Phrase], leader: Name?) -> Bool {
  last = name.last()?.words.last() else return leader?.initials != ""
  is_one_capital(last) or (is_few_capitals(last) and not is_all_capitals(name[0].words[0]))
}

// After "Wu, Ken", that takes a list such as "Plato, and Bank of England", or a name that stands
// alone.
fn look_like_coauthors(rest: [Phrase]) -> Bool {
  (rest.size > 1 and not rest[0].words.any(is_link))
    or rest.any(phrase => stands_alone(phrase.words))
}

// Returns whether a title comes before the date, as in "Wu, Ken. Ants and wild bees" or
// "Wu K, Lee L. Ants and bees". A period after a coauthor's first word may be that of "Wm. Smith".
fn runs_into_title(first: [Phrase], rest: [Phrase]) -> Bool {
  has_bare_initials = first is [name] and name.ends_with_bare_initials()
  first.any(phrase => phrase.title_start(has_bare_initials) is some(1..))
    or rest.any(phrase => phrase.title_start(has_bare_initials) is some(2..))
}

// Returns where a title would start, if a period ends the name as in "Li Ho. Ants and bees".
fn Phrase.title_start(self, has_bare_initials: Bool) -> Int? {
  start = try @first_period
  last = try @words.get(start - 1)
  ends_name = are_plain(@words[..start])
    and not is_particle(last)
    and (has_bare_initials or not is_few_capitals(last))
  if ends_name and (try @words.get(start)).is_capitalized() { start } else { none }
}

// "Li Ho" and "the ABC Group" are authors, but "Parliament" and "House of Commons" may be parts of
// one.
fn stands_alone(words: [Token]) -> Bool {
  name = words[words.find_where(word => not is_link(word)) else words.size..]
  name.size > 1 and not name.any(is_link)
}

// Returns whether the first phrase only finishes the name before it, as in "Smith, J., IV".
fn is_suffix(phrases: [Phrase]) -> Bool {
  phrases[0].follows_comma
    and phrases[0].words is [word]
    and word.key is "iv" | "jr" | "sr" | "jnr" | "snr" | "md" | "phd" | "inc" | "ltd"
    and not (phrases.get(1) is some(next) and next.must_be_initials())
}

// Returns whether the first two phrases are one author's surname and given names.
fn is_inverted(phrases: [Phrase], layout: Layout) -> Bool {
  [surname, given, ..] = phrases else return false
  if not given.follows_comma { return false }

  // In a list such as "Wu K, LI XY, WHO", a phrase with initials is always a whole name.
  if name_with_initials(surname.words) is not none {
    return layout is not :one_phrase and only_seems_whole(surname, given)
  }

  // "Lloyd Jones, A." is one author in any layout.
  if given.is_dotted_initials() { return true }

  if surname.follows_comma {
    // "Wu, K., Bank of England, WHO" has three authors.
    if is_organization(surname.words) { return false }

    // So has "Wu K, Plato, WHO", but the J of "Wu K, Smith, J, Lee L" can only be Smith's.
    if layout is :one_phrase { return given.must_be_initials() }
  }

  // Unless the list gives initials, two words may be a whole name, as in "Wu, Ken, Li Ho, Plato".
  // They're a surname in "Wu, Ken, and García Márquez, Gabriel".
  if layout is not :abbreviated and surname_start(surname.words) > 0 {
    return not surname.follows_comma
      and given.words.count(word => not may_be_initials(word)) == 1
      and could_be_spelled_out(phrases)
  }

  // That leaves "Wu, K., Santos Silva Costa, JA" and "Wu, Ken, Smith, John".
  given.may_be_initials() or could_be_spelled_out(phrases)
}

// The surnames of "García M., J. A.", "VAN DAM, JA" and "Ó Gráda, CA" only seem to have initials of
// their own. "Smith JA, WHO" and "LI X, WHO" are two authors each.
fn only_seems_whole(surname: Phrase, given: Phrase) -> Bool {
  if given.is_dotted_initials() { return true }
  words = surname.words
  may_be_surname = surname.first_period is none
    and not is_one_capital(words[words.size - 1])
    and (words.all(is_all_capitals) or is_one_capital(words[0]))
  may_be_surname and given.words is [word] and may_be_initials(word)
}

// Returns whether the first two phrases could be a name such as "Smith, John". Those of
// "Plato, Lee, L.", "Ana Lloyd Jones, Plato" and "Plato, Bank of England" couldn't.
fn could_be_spelled_out(phrases: [Phrase]) -> Bool {
  (surname, given) = (phrases[0].words[..], phrases[1].words[..])
  is_next_surname = phrases.get(2) is some(next) and next.follows_comma and next.must_be_initials()
  not is_next_surname
    and not has_too_many_words(surname)
    and not is_organization(surname)
    and not is_organization(given)
}

// Nothing says whether "Wu, K., Plato, Homer" has two authors or three. With three, an "et al."
// can't pass it over for another work.
fn may_be_three(phrases: [Phrase], layout: Layout) -> Bool {
  layout is :abbreviated
    and phrases is [_, _, second, third]
    and second.follows_comma
    and third.first_period is none
    and not third.words.all(is_all_capitals)
}

// Reads a name that takes one phrase. If it isn't a person's, all of it counts as the surname.
fn coauthor(words: [Token], layout: Layout) -> Name? {
  if name_with_initials(words) is some(name) { return name }
  if layout is :one_phrase and name_with_long_initials(words) is some(name) { return name }
  split = if layout is :spelled_out and not words.any(is_link) { surname_start(words) } else { 0 }
  name_of(words[split..], words[..split])
}

fn are_plain(words: [Token]) -> Bool {
  words.all(word => word.is_capitalized() or is_particle(word))
}

fn has_too_many_words(surname: [Token]) -> Bool { surname.count(word => not is_particle(word)) > 2 }

fn is_organization(words: [Token]) -> Bool {
  words.any(word => is_link(word) or is_organization_word(word.key))
}

fn is_link(word: Token) -> Bool {
  word.text is "of" | "for" | "the" | "on" | "in" | "to" | "at"
}

fn is_all_capitals(word: Token) -> Bool {
  word.text == unicode.upper(word.text) and word.text != unicode.lower(word.text)
}

// Returns whether the phrase is written as "Smith JA" is.
fn Phrase.ends_with_bare_initials(self) -> Bool {
  @first_period is none
    and @words.size > 1
    and is_few_capitals(@words[@words.size - 1])
    and not is_one_capital(@words[0])
}

// "JA" and the "b" of "hooks, b." may be initials, but so may "WHO".
fn may_be_initials(word: Token) -> Bool { is_few_capitals(word) or dates.is_letter(word.key) }

// "J", "b" and "J-P" can't be anything else.
fn must_be_initials(word: Token) -> Bool {
  may_be_initials(word) and (word.key.char_count() == 1 or word.key.has(' '))
}

// Particles may follow them, as in "Berg, A. van der".
fn Phrase.may_be_initials(self) -> Bool {
  may_be_initials(@words[0]) and @words.all(word => may_be_initials(word) or is_particle(word))
}

// Particles in lower case may follow them, as in "Carmo, A. do".
fn Phrase.must_be_initials(self) -> Bool {
  must_be_initials(@words[0])
    and @words.all(
      word => must_be_initials(word) or (leads_surname(word) and not word.is_capitalized())
    )
}

fn Phrase.is_dotted_initials(self) -> Bool { @first_period is not none and @must_be_initials() }

// Among authors, any short word in lower case may be a particle, such as "do" or "af".
fn leads_surname(word: Token) -> Bool {
  is_particle(word) or (word.key.size <= 3 and not word.is_capitalized() and not is_link(word))
}

// Returns where the surname starts in a name such as "Anna van der Berg".
fn surname_start(words: [Token]) -> Int {
  var start = words.size - 1
  while start > 0 and leads_surname(words[start - 1]) { start -= 1 }
  start
}

// Reads "Smith JA" or "J. A. Smith".
fn name_with_initials(words: [Token]) -> Name? {
  var start = 0, end = words.size
  while start < end - 1 and is_one_capital(words[start]) { start += 1 }
  if start > 0 { return name_of(words[start..], words[..start]) }

  while end > 1 and is_few_capitals(words[end - 1]) { end -= 1 }
  if end < words.size { name_of(words[..end], words[end..]) } else { none }
}

// Reads "Smith JABC" or "Smith J-PA".
fn name_with_long_initials(words: [Token]) -> Name? {
  (surname, given) = (words[..words.size - 1], words[words.size - 1..])
  is_name = not is_all_capitals(try surname.last())
    and surname_start(surname) == 0
    and is_all_capitals(given[0])
    and given[0].key.char_count() <= 5
  if is_name { name_of(surname, given) } else { none }
}

// Reads "Smith, John" or "Berg, A. van der".
fn inverted_name(surname: [Token], given: [Token]) -> Name? {
  var end = given.size
  while end > 1 and is_particle(given[end - 1]) and not given[end - 1].is_capitalized() { end -= 1 }
  name_of(given[end..] + surname, given[..end])
}

pub fn name_of(surname: [Token], given: [Token]) -> Name? {
  if surname.size > max_name_tokens { return none }
  is_lower_case = not surname.any(word => word.is_capitalized())
  Name {
    surname: surname_key(surname),
    initials: initials_of(given),
    given: names.spelled_out(given),
    is_lower_case,
  }
}
