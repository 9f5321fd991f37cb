// The date by which a work is listed or cited.
import ./tokens { Token, key_at }

pub data Date {
  year: Text,           // such as "2019", "1990–1995", "n.d." or "in press"
  letter: Text = "",    // the "a" of 2019a, or an "a–c" or "ab", which fits no single work
  original: Text = "",  // the "1900" of a reprint's 1900/1953
}

pub Date is Shown {
  fn text(self) -> Text {
    slash = if @original.is_empty() { "" } else { "/" }
    hyphen = if @letter.is_empty() or @year.to_int() is not none { "" } else { "-" }
    "{@original}{slash}{@year}{hyphen}{@letter}"
  }
}

pub fn Date.is_span(self) -> Bool { @year.contains("–") }

pub fn Date.is_plain_figures(self) -> Bool { starts_with_year(@year) and @letter.is_empty() }

// A citation that leaves out the letter fits every letter of its year.
pub fn Date.fits(self, listed: Date) -> Bool {
  claim if result { @year == listed.year }
  claim if self == listed { result }

  // A letter is never taken for another, and leaving it out hides no candidate.
  claim if result and @letter != "" { @letter == listed.letter }
  claim if self == Date { year: listed.year } { result }
  claim if self == Date { year: listed.year, letter: listed.letter } { result }

  @year == listed.year
    and (@letter.is_empty() or @letter == listed.letter)
    and @could_be_edition(listed)
}

// Two reprints are of different editions if both give an earlier year, and those differ.
pub fn Date.could_be_edition(self, other: Date) -> Bool {
  @original.is_empty() or other.original.is_empty() or @original == other.original
}

// Reads the date that starts at the token `at`. Returns it with the position that follows it.
pub fn read_date(tokens: [Token], at: Int) -> (Date, Int)? {
  claim if result is some((_, end)) { at < end <= tokens.size }

  if read_reprint(tokens, at) is some(reprint) { return reprint }
  date = year_at(tokens, at) else return read_undated(tokens, at)
  second = key_at(tokens, at + 2)
  if key_at(tokens, at + 1) is "-" | "/" {
    if second.to_u64() is not none { return (Date { year: "{date}–{second}" }, at + 3) }
    if is_letter(second) and is_later_letter(tokens[at + 2].text, date) {
      return (Date { ..date, letter: "{date.letter}–{second}" }, at + 3)
    }
  }

  (date, at + 1)
}

// A reference may also have "(1867) 1976" or "[1867] (1976)". In a sentence, the first is a
// citation and then a number.
pub fn read_listed_date(tokens: [Token], at: Int) -> (Date, Int)? {
  close = earlier_end(tokens, at + 1)
  later = match (key_at(tokens, at), key_at(tokens, close), key_at(tokens, close + 1)) {
    ("(", ")", _) => close + 1
    ("[", "]", "(") => close + 2
    else => return read_date(tokens, at)
  }

  (try bracketed_reprint(key_at(tokens, at + 1), try year_at(tokens, later)), later + 1)
}

// Reads "1867/1976", "[1867] 1976" or "1976 [1867]".
pub fn read_reprint(tokens: [Token], at: Int) -> (Date, Int)? {
  claim if result is some((_, end)) { at < end <= tokens.size }

  if bracketed_end(tokens, at) is some(later) {
    return (try bracketed_reprint(key_at(tokens, at + 1), try year_at(tokens, later)), later + 1)
  }

  if not starts_with_year(key_at(tokens, at)) { return none }
  if bracketed_end(tokens, at + 1) is some(end) {
    return (try bracketed_reprint(key_at(tokens, at + 2), try year_at(tokens, at)), end)
  }

  slash = earlier_end(tokens, at)
  if key_at(tokens, slash) != "/" { return none }
  date = try reprint_of(key_at(tokens, at), try year_at(tokens, slash + 1))
  if slash == at + 1 { return (date, slash + 2) }

  // A span has to be the earlier date, and "2018–19/2019–20" is two spans.
  is_reprint = date.original < date.year and earlier_end(tokens, slash + 1) == slash + 2
  if is_reprint { (date, slash + 2) } else { none }
}

// Returns where "[1867]" or "[1921–22]" ends, if that starts at `at`.
pub fn bracketed_end(tokens: [Token], at: Int) -> Int? {
  if key_at(tokens, at) != "[" or parse_year(key_at(tokens, at + 1)) is none { return none }
  close = earlier_end(tokens, at + 1)
  if key_at(tokens, close) == "]" { close + 1 } else { none }
}

// Returns where an earlier date that starts at `at` would end. A span counts as its first year.
fn earlier_end(tokens: [Token], at: Int) -> Int {
  (tie, last) = (key_at(tokens, at + 1), key_at(tokens, at + 2))
  is_span = last.to_u64() is not none
    and if last.size <= 3 { tie is "-" | "/" } else { tie == "-" and parse_year(last) is not none }
  if is_span { at + 3 } else { at + 1 }
}

fn reprint_of(original: Str, year: Date) -> Date? {
  Date { ..year, original: (try parse_year(original)).year }
}

// The year in brackets has to be the earlier one.
fn bracketed_reprint(original: Str, year: Date) -> Date? {
  date = try reprint_of(original, year)
  if date.original < date.year { date } else { none }
}

// The letters of "2019ab" are early ones, in order and in lower case, which tells them from those
// of "1500km" or "1200BC".
fn year_at(tokens: [Token], at: Int) -> Date? {
  word = try tokens.get(at)
  if starts_with_year(word.text) {
    letters = word.text[4..]
    are_works = every i in 0..letters.size {
      letters[i] is 'a'..='j' and (i == 0 or letters[i - 1] < letters[i])
    }

    if are_works { return Date { year: word.text[..4], letter: letters } }
  }

  parse_year(word.key)
}

pub fn starts_with_year(word: Str) -> Bool { word.slice(0, 4)?.to_u64() is some(1000..=2199) }

pub fn parse_year(key: Str) -> Date? {
  if not starts_with_year(key) { return none }

  // A key has a space for the hyphen of "2019a-c".
  letters = key[4..]
  is_year = letters.is_empty() or letters.split(' ').all(is_letter)
  if is_year { Date { year: key[..4], letter: letters.replace(" ", "–") } } else { none }
}

// Returns whether `text` could be the letter of a work that's listed after this one in its year.
pub fn is_later_letter(text: Str, date: Date) -> Bool {
  is_letter(text) and is_letter(date.letter) and text > date.letter
}

pub fn read_undated(tokens: [Token], at: Int) -> (Date, Int)? {
  (year, end) = match (key_at(tokens, at), key_at(tokens, at + 1), key_at(tokens, at + 2)) {
    ("n", ".", "d") => ("n.d.", if key_at(tokens, at + 3) == "." { at + 4 } else { at + 3 })
    ("in", "press", _) => ("in press", at + 2)
    ("forthcoming", _, _) => ("forthcoming", at + 1)
    else => return none
  }

  letter = key_at(tokens, end + 1)
  if key_at(tokens, end) == "-" and is_letter(letter) { return (Date { year, letter }, end + 2) }
  (Date { year }, end)
}

pub fn is_letter(key: Str) -> Bool { key.size == 1 and key[0].is_letter() }

// Returns whether the token at `at` is the "c" of "c. 1900".
pub fn is_circa(tokens: [Token], at: Int) -> Bool {
  tokens[at].text == "c"
    and key_at(tokens, at + 1) == "."
    and tokens.get(at + 2)?.has_digit() == true
}
