// Writes out the authors that an entry's dashes stand for, since the entry may be moved.
import ./names { is_few_capitals, is_one_capital }
import ./people { max_name_tokens }
import ./reference { is_dash, is_role }
import ./tokens { Token, has_space_after, key_at }

// `byline` and `above` are what two entries have before their dates. The dashes are at `start`.
pub fn fill_in(byline: Str, start: Int, above: Str) -> Text {
  authors = authors_in(above)
  written = byline[start..]
  words = tokens.split(written)
  var end = words.find_where(word => not is_dash(word)) else words.size
  if authors.ends_with(".") and key_at(words, end) == "." { end += 1 }

  rest = written[words[end - 1].end..]
  runs_on = if words.get(end) is some(next) {
    next.is_word and not has_space_after(words, end - 1)
  } else {
    tokens.visible(rest).is_empty()
  }

  "{byline[..start]}{authors}{if runs_on { " " } else { "" }}{rest}"
}

// Returns the authors as they're written, without a bullet, their roles or the marks before a date.
fn authors_in(byline: Str) -> Text {
  words = tokens.split(byline)
  var kept = List<Int>(), at = 0
  while part_end(words, at) is some(end) {
    if is_role_at(words, at, end) {
      drop_last_marks(words, edit kept)
      at = if key_at(words, end) == "." { end + 1 } else { end }
    } else {
      if not kept.is_empty() or starts_name(words, at) {
        for inside in at..end { kept.push(inside) }
      }

      at = end
    }
  }

  drop_last_marks(words, edit kept)
  var authors = ""
  for next in kept {
    from = if authors.is_empty() { words[next].start } else { words[next - 1].end }
    authors.add(byline[from..words[next].end])
  }

  authors
}

// Returns the end of the token at `at`, or of the pair of brackets that it opens. One that isn't
// closed is the date's.
fn part_end(words: [Token], at: Int) -> Int? {
  if (try words.get(at)).key is not "(" | "[" { return at + 1 }
  at + (try words[at..].find_where(word => word.key is ")" | "]")) + 1
}

// A mark may be part of a name, as in "'t Hooft".
fn starts_name(words: [Token], at: Int) -> Bool {
  word = words[at]
  is_bullet = is_dash(word) or word.key is "*" | "•" | "(" | "["
  word.is_word or (not is_bullet and at + 1 < words.size and not has_space_after(words, at))
}

// "Ed" is a role in "Smith, J., Ed.", but a name in "Smith, Ed.".
fn is_role_at(words: [Token], start: Int, end: Int) -> Bool {
  if end > start + 1 { return words[start..end].any(word => is_role(word.key)) }
  text = words[start].text
  runs_on = words.get(end) is some(next) and next.is_word and next.key != "and"
  follows_initials = key_at(words, start - 2) == "." and key_at(words, start - 1) == ","
  not runs_on and (is_role(text) or text == "Eds" or (text == "Ed" and follows_initials))
}

// `kept` has positions in `words`.
fn drop_last_marks(words: [Token], edit kept: List<Int>) {
  while kept.last() is some(at) {
    is_loose = match words[at].key {
      "." => not ends_abbreviation(words, at)
      "," | ";" | ":" | "and" | "*" => true
      else => is_dash(words[at])
    }

    if not is_loose { break }
    _ = kept.pop()
  }
}

// Returns whether a period belongs to a name, as in "Wu, J." but not in "Wu J." or "Wu, Jo.".
fn ends_abbreviation(words: [Token], period: Int) -> Bool {
  word = words.get(period - 1) else return false
  if word.key is "jr" | "sr" | "al" | "inc" | "ltd" | "co" | "corp" { return true }
  if not is_one_capital(word) and not (is_few_capitals(word) and word.key.has(' ')) { return false }
  if words.get(period - 2)?.is_word != true or key_at(words, period + 1) == "," { return true }

  // An initial after a word is a middle one, unless the first name is written as "Wu J," is.
  comma = words.first_items(max_name_tokens).find_where(token => token.key == ",")
  comma is some(at) and at > 0 and not is_few_capitals(words[at - 1])
}
