// Authors' names, and the rule for when a citation's authors fit a reference's.
import unicode
import ./tokens { Token, before, is_tie, key_at }

// An organization's whole name counts as its surname. The texts are keys.
pub data Name {
  surname: Text,
  initials: Text = "",
  given: Text = "",             // the given names that an entry spells out
  is_lower_case: Bool = false,  // for an author who is listed without capitals, such as bell hooks
}

// `is_shortened` means that the list ends with "et al." or the like.
pub data Authors { names: List<Name>, is_shortened: Bool = false }

// Initials only have to agree as far as both names give them.
pub fn Name.fits(self, other: Name) -> Bool {
  @surname == other.surname
    and (@initials.starts_with(other.initials) or other.initials.starts_with(@initials))
}

pub spec fn could_be_one_team(a: Authors, b: Authors) -> Bool {
  agree_as_far_as_both_go(a, b) and could_be_as_many(a, b)
}

spec fn agree_as_far_as_both_go(a: Authors, b: Authors) -> Bool {
  a.names.size > 0 and b.names.size > 0 and every i in 0..min(a.names.size, b.names.size) {
    shared = min(a.names[i].initials.size, b.names[i].initials.size)
    a.names[i].surname == b.names[i].surname
      and a.names[i].initials.bytes[..shared] == b.names[i].initials.bytes[..shared]
  }
}

spec fn could_be_as_many(a: Authors, b: Authors) -> Bool {
  count = max(fewest(a), fewest(b))
  (a.is_shortened or a.names.size == count) and (b.is_shortened or b.names.size == count)
}

spec fn fewest(authors: Authors) -> Int {
  if authors.is_shortened { max(authors.names.size + 1, 3) } else { authors.names.size }
}

pub fn Authors.fits(self, listed: Authors) -> Bool {
  // A work is never credited to someone else, or to its authors in another order.
  claim if result {
    @names.size > 0
      and listed.names.size > 0
      and every i in 0..min(@names.size, listed.names.size) {
        @names[i].surname == listed.names[i].surname
      }
  }

  claim if result and not @is_shortened and not listed.is_shortened {
    @names.size == listed.names.size
  }

  claim result == could_be_one_team(self, listed)

  in_both = min(@names.size, listed.names.size)
  if in_both == 0 { return false }
  for i in 0..in_both {
    if not @names[i].fits(listed.names[i]) { return false }
  }

  match (@is_shortened, listed.is_shortened) {
    (false, false) => @names.size == listed.names.size
    (true, false) => @could_shorten(listed)
    (false, true) => listed.could_shorten(self)
    (true, true) => true
  }
}

// "Et al." is only used of three or more authors, and stands for at least one of them.
fn Authors.could_shorten(self, full: Authors) -> Bool { full.names.size > max(@names.size, 2) }

// Returns where a closing "et al." or "and colleagues" starts.
pub fn others_start(words: [Token]) -> Int? {
  last = before(words, words.size, ".") - 1
  var start = before(words, last, ".") - 1
  if key_at(words, start) is "his" | "her" | "their" { start -= 1 }
  is_others = match key_at(words, start) {
    "et" => key_at(words, last) == "al"
    "and" => means_others(key_at(words, last))
    else => false
  }

  if is_others { before(words, start, ",") } else { none }
}

pub fn means_others(key: Str) -> Bool {
  key is "others" | "colleagues" | "coworkers" | "co workers"
}

pub fn surname_key(words: [Token]) -> Text {
  var keys = List<Text>()
  for at, word in words {
    if not is_silent(words, at) { keys.push(word.key) }
  }

  keys.join(" ")
}

// The marks of "St. John" and "Lloyd–Jones" are no part of a surname's key.
pub fn is_silent(words: [Token], at: Int) -> Bool { words[at].key == "." or is_tie(words, at) }

// Returns whether the word can lead a surname, as "van" does.
pub fn is_particle(word: Token) -> Bool {
  word.key is "van" | "von" | "der" | "den" | "de" | "del" | "della" | "di" | "da" | "das" | "dos"
      | "du" | "la" | "le" | "ten" | "ter" | "zu" | "el" | "bin" | "ibn" | "st"
    or word.text == "y"
}

pub fn is_generation(word: Token) -> Bool { word.text is "Jr" | "Sr" | "II" | "III" }

pub fn is_one_capital(word: Token) -> Bool { word.key.char_count() == 1 and is_few_capitals(word) }

// Returns whether the word is in capitals and has at most three characters, as "J", "JA" and "J-P"
// do.
pub fn is_few_capitals(word: Token) -> Bool {
  word.is_word
    and word.key.char_count() <= 3
    and word.text == unicode.upper(word.text)
    and word.text != unicode.lower(word.text)
    and not word.has_digit()
}

// Returns the initials of given names, whether they're spelled out or not.
pub fn initials_of(given: [Token]) -> Text {
  var initials = ""
  for word in given {
    if not word.is_word { continue }
    for part in word.key.split(' ') {
      initials.add(if is_few_capitals(word) { part } else { part.first_chars(1) })
    }
  }

  initials
}

// Returns the keys of the given names that aren't just initials.
pub fn spelled_out(given: [Token]) -> Text {
  given.filter(word => word.is_word and not is_few_capitals(word)).map(word => word.key).join(" ")
}
