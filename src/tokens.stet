// Splits text into the words and marks that references and citations are read from.
import text_search
import unicode

pub data Token {
  text: Text,  // without any invisible characters
  key: Text,   // what's compared: no case or accents, and one spelling for dashes, "and" and "'"
  is_word: Bool,
  start: Int,  // byte offsets in the text
  end: Int,
  visible_start: Int,  // what `start` would be if the text had no invisible characters
  line: Int,           // counted from 1
}

pub spec fn are_in_text_order(tokens: [Token]) -> Bool {
  every j in 0..tokens.size {
    0 <= tokens[j].start <= tokens[j].end and every i in 0..j { tokens[i].end <= tokens[j].start }
  }
}

// A word may have hyphens and apostrophes between its letters, but "'s" is a token of its own. So
// is every other character that isn't a space. Invisible characters are passed over, so a token may
// span them, but never starts or ends with one.
pub fn split(text: Str) -> List<Token> {
  claim are_in_text_order(result)
  claim every token in result { token.end <= text.size }

  var tokens = List<Token>(), start = 0, visible_start = 0, line = 1
  while text.bytes.decode_char(start) is some((char, size)) {
    invariant every token in tokens { token.end <= start and token.end <= text.size }

    if char.is_space() or is_invisible(char) {
      if char == '\n' { line += 1 }
      if char.is_space() { visible_start += size }
      start += size
      continue
    }

    is_word = is_word_char(char)
    end = if is_word {
      word_end(text, start)
    } else {
      possessive_end(text, start) else (start + size)
    }

    written = visible(text[start..end])
    visible_end = visible_start + written.size
    key = key_of(written)
    tokens.push(Token { text: written, key, is_word, start, end, visible_start, line })
    start = end
    visible_start = visible_end
  }

  tokens
}

fn is_invisible(char: Char) -> Bool {
  char is '\u{ad}' | '\u{200b}'..='\u{200f}' | '\u{2060}' | '\u{feff}'
}

// Returns `text` without its invisible characters.
pub fn visible(text: Str) -> Text {
  claim utf8_chars(result)
    == utf8_chars(text).filter(code => code is not 0xad | 0x200b..=0x200f | 0x2060 | 0xfeff)

  if text.is_ascii() {
    proof ascii_codes_are_low(text)
    return text
  }

  var shown = ""
  for char in text.chars {
    if not is_invisible(char) { shown.push_char(char) }
  }

  shown
}

proof fn ascii_codes_are_low(text: [u8]) {
  require every byte in text { byte < 128 }
  claim every code in utf8_chars(text) { code < 128 }

  if text.size > 0 { ascii_codes_are_low(text[1..]) }
}

// Returns the first visible character from `at` on, and where it ends.
fn next_visible(text: [u8], at: Int) -> (Char, Int)? {
  claim if result is some((_, end)) { end > at }

  var end = at
  while text.decode_char(end) is some((char, size)) {
    end += size
    if not is_invisible(char) { return (char, end) }
  }

  none
}

fn word_end(text: [u8], start: Int) -> Int {
  claim result >= start

  var end = start, follows_letter = false
  while next_visible(text, end) is some((char, char_end)) {
    joins_letters = follows_letter
      and char is '-' | '‐' | '‑' | '\'' | '’'
      and next_visible(text, char_end) is some((next, _))
      and unicode.is_letter(next)
      and possessive_end(text, end) is none
    if not is_word_char(char) and not joins_letters { break }
    follows_letter = not char.is_digit()
    end = char_end
  }

  end
}

fn is_word_char(char: Char) -> Bool {
  char.is_digit()
    or unicode.is_letter(char)
    or unicode.category(char) is :nonspacing_mark | :spacing_mark
}

fn possessive_end(text: [u8], at: Int) -> Int? {
  ('\'' | '’', mark_end) = (try next_visible(text, at)) else return none
  ('s', end) = (try next_visible(text, mark_end)) else return none
  if next_visible(text, end) is some((next, _)) and is_word_char(next) { none } else { end }
}

fn key_of(written: Str) -> Text {
  match written {
    "&" => "and"
    "-" | "‐" | "‑" | "–" | "—" | "−" | "‒" | "―" | "⸺" | "⸻" => "-"
    else => {
      var key = ""
      for char in text_search.fold(written).chars {
        key.push_char(match char {
          '-' | '‐' | '‑' => ' '  // Lloyd-Jones is also written Lloyd Jones.
          '’' => '\''
          else => char
        })
      }

      key
    }
  }
}

// Returns the key of the token at `at`, or "" beyond either end, so that a reader can look around.
pub fn key_at(tokens: [Token], at: Int) -> Str {
  if 0 <= at < tokens.size { tokens[at].key } else { "" }
}

// Steps back from `end` over the token `key`, if it's there.
pub fn before(tokens: [Token], end: Int, key: Str) -> Int {
  if key_at(tokens, end - 1) == key { end - 1 } else { end }
}

// Returns whether the token at `at` ties the word before it to what follows, as the hyphen of a
// "Lloyd-Jones" that's broken across lines does. A long dash, or one after a space, is a pause.
pub fn is_tie(tokens: [Token], at: Int) -> Bool {
  0 < at < tokens.size
    and tokens[at].text is "-" | "‐" | "‑" | "‒" | "–"
    and tokens[at - 1].is_word
    and not has_space_after(tokens, at - 1)
}

pub fn has_space_after(tokens: [Token], at: Int) -> Bool {
  tokens[at].visible_start + tokens[at].text.size < tokens[at + 1].visible_start
}

pub fn ends_item(key: Str) -> Bool { key is "," | ";" | ":" | ")" | "]" | "and" }

// Returns where a list's next item starts, if a separator such as ", and" is at `at`.
pub fn next_item(tokens: [Token], at: Int) -> Int? {
  var next = at
  if key_at(tokens, next) is "," | ";" { next += 1 }
  if key_at(tokens, next) == "and" { next += 1 }
  if next > at { next } else { none }
}

// Returns the visible part of `text` that `tokens` came from, on one line.
pub fn source(text: Str, tokens: [Token]) -> Text {
  claim if tokens.last() is some(last) {
    result == visible(text[tokens[0].start..last.end]).bytes.word_list().join(" ")
  }

  last = tokens.last() else return ""
  visible(text[tokens[0].start..last.end]).words().list().join(" ")
}

pub fn Token.has_digit(self) -> Bool { @text.bytes.any(byte => byte.is_digit()) }

// A script that has no capitals counts as capitalized, and so do d'Arcy and al-Farabi.
pub fn Token.is_capitalized(self) -> Bool {
  (first, _) = @text.bytes.decode_char(0) else return false
  if not unicode.is_lower(first) { return unicode.is_letter(first) }
  for char in @text.chars {
    if unicode.is_upper(char) { return true }
  }

  false
}
