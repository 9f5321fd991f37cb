// Reads a citation that has no brackets, as in "by Lee et al. 2019".
import ./byline { Byline, read_byline }
import ./citations { Citation, Mention }
import ./dates { Date, read_date, read_reprint }
import ./roster { Roster }
import ./tokens { Token, has_space_after, is_tie, key_at }

// Only "et al." and one date are surely a citation. More dates count if a period ends them, but not
// in "In Lee et al. 2019, 2000 patients died".
pub fn read_unbracketed(tokens: [Token], floor: Int, at: Int, roster: Roster) -> Citation? {
  claim if result is some(citation) {
    citation.is_in_order() and citation.stray_start >= floor and citation.end() <= tokens.size
  }

  authors_end = floor + (try et_al_end(tokens[floor..at]))
  (date, end) = try read_date_in_sentence(tokens, at)
  Byline { authors, start } = try read_byline(tokens[floor..authors_end], :narrative, roster)
  if not authors.is_shortened { return none }

  var mentions: List<Mention> = [Mention { cue: :date(date), pages: none, start: at, end }]
  while read_after_comma(tokens, mentions[mentions.size - 1]) is some(next) { mentions.push(next) }

  if not is_closing_period(tokens, mentions[mentions.size - 1].end) { mentions.truncate(1) }
  Citation {
    authors,
    style: :narrative,
    is_bracketed: false,
    is_modifier: false,
    stray_start: floor + start,
    start: floor + start,
    authors_end,
    mentions,
  }
}

// Whatever isn't tied to the year belongs to the sentence, and stays there.
fn read_date_in_sentence(tokens: [Token], at: Int) -> (Date, Int)? {
  claim if result is some((_, end)) { at < end <= tokens.size }

  reach = if is_tie(tokens, at + 1) or key_at(tokens, at + 1) == "/" { 3 } else { 1 }
  read_reprint(tokens, at) else read_date(tokens.first_items(at + reach), at)
}

// Reads the next date of a series outside brackets. "n.", "p." and "v." are abbreviations.
fn read_after_comma(tokens: [Token], previous: Mention) -> Mention? {
  claim if result is some(next) { previous.end <= next.start < next.end <= tokens.size }

  if key_at(tokens, previous.end) != "," { return none }
  start = previous.end + 1
  word = (try tokens.get(start)).text
  is_letter = word.bytes is ['a'..='z'] and word is not "n" | "p" | "v"
  (date, end) = if is_letter and previous.cue is :date(earlier) and not earlier.letter.is_empty() {
    (Date { ..earlier, letter: word }, start + 1)
  } else {
    try (read_date_in_sentence(tokens, start) else dates.read_undated(tokens, start))
  }

  Mention { cue: :date(date), pages: none, start, end }
}

// Returns whether a period directly follows a date, and isn't that of "c. 1900", "e.g." or
// "2000.5". The "c" of "a, b, c." is a work's, whatever the next sentence starts with.
fn is_closing_period(tokens: [Token], at: Int) -> Bool {
  if key_at(tokens, at) != "." or has_space_after(tokens, at - 1) { return false }
  next = tokens.get(at + 1) else return true
  is_alike = if tokens[at - 1].has_digit() { next.has_digit() } else { dates.is_letter(next.key) }
  is_circa = dates.is_circa(tokens, at - 1) and key_at(tokens, at - 3) != "b"
  not is_circa and (has_space_after(tokens, at) or not is_alike)
}

// Returns where the authors end, if the tokens before a date end with "al." and perhaps a comma.
fn et_al_end(tokens: [Token]) -> Int? {
  end = if tokens.last()?.key == "," { tokens.size - 1 } else { tokens.size }
  if tokens[..end].last_items(2).any(word => word.key == "al") { end } else { none }
}
