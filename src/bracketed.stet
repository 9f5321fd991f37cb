// Reads a citation whose dates are in brackets, as in "(Lee 2019, p. 4)" or "Lee (2019a, b)".
import unicode
import ./byline { Byline, Style, read_byline, stray_words_start }
import ./citations { Citation, Cue, Mention }
import ./dates { Date, read_date, read_reprint }
import ./names { Authors }
import ./pages { read_pages }
import ./roster { Roster }
import ./tokens { Token, ends_item, key_at, next_item }
import ./vocabulary { follows_see, is_signal_in_series, may_follow_letter, may_follow_year }

// Reads the citation whose first date is at `at`, and whose authors start no earlier than `floor`.
pub fn read_bracketed(tokens: [Token], floor: Int, at: Int, roster: Roster) -> Citation? {
  claim if result is some(citation) {
    citation.is_in_order() and citation.stray_start >= floor and citation.end() <= tokens.size
  }

  (date, date_end) = try read_date(tokens, at)
  if at == floor or roster.has_year_in_name(tokens, at) { return none }

  lead = tokens[at - 1].key
  style: Style = if lead is "(" | "[" { :narrative } else { :parenthetical }
  authors_end = if lead is "(" | "[" | "," { at - 1 } else { at }
  found = read_byline(tokens[floor..authors_end], style, roster)
  authors = found?.authors else Authors { names: [] }
  is_listed = authors.names.first() is some(name) and roster.has_surname(name)
  if not is_listed and (date.is_span() or not looks_like_citation(tokens, authors, at, date_end)) {
    return none
  }

  start = if found is some(Byline { start: offset, .. }) { floor + offset } else { authors_end }

  // Pages are read last, or a long list of numbers would be read again from each one.
  var mentions: List<Mention> = [
    mention_with_pages(tokens, date, at, date_end, follows_authors: style is :parenthetical),
  ]
  while read_next_mention(tokens, mentions[mentions.size - 1]) is some(next)
      and not roster.has_year_in_name(tokens, next.start) {
    mentions.push(next)
  }

  is_modifier = key_at(tokens, authors_end - 1) is "'s" | "'" or key_at(tokens, start - 1) == "the"
  stray_start = floor + stray_words_start(tokens[floor..start])
  Citation {
    authors,
    style,
    is_bracketed: true,
    is_modifier,
    stray_start,
    start,
    authors_end,
    mentions,
  }
}

// Tells a citation of someone who isn't listed from a plain date or count, such as "(May 2019)" or
// "Oslo (1500 patients)", which is from `start` up to `end`. It only decides what's worth a query.
fn looks_like_citation(tokens: [Token], authors: Authors, start: Int, end: Int) -> Bool {
  if authors.is_shortened { return true }

  lead = key_at(tokens, start - 1)
  is_complete = ends_date(tokens, end)
  if authors.names.is_empty() {
    // The 2019 of "(on May 4, 2019)" isn't a citation.
    follows_number = lead == "," and ends_with_number(tokens[..start - 1])
    is_complete
      and (follows_see(tokens, start) or (lead is "(" | "," | "\"" | "”" and not follows_number))
  } else {
    lead == "," or (is_complete and not is_time_of_year(lead))
  }
}

// Returns whether a date that ends at `end` doesn't run on into prose, as in "2019 census".
fn ends_date(tokens: [Token], end: Int) -> Bool {
  ends_item(key_at(tokens, end)) or pages.need_no_comma(tokens, end)
}

// A reprint's date is a number too, though it may end with its bracket. "1976 [1867]" takes four
// tokens, and "1978 [1921–22]" takes six.
const bracketed_reprint_sizes = [4, 6]

fn ends_with_number(tokens: [Token]) -> Bool {
  key_at(tokens, tokens.size - 1).to_u64() is not none
    or bracketed_reprint_sizes.any(
      size => read_reprint(tokens, tokens.size - size)?.1 == tokens.size
    )
}

fn is_time_of_year(key: Str) -> Bool {
  key is "january" | "february" | "march" | "april" | "may" | "june" | "july" | "august"
    | "september" | "october" | "november" | "december" | "spring" | "summer" | "autumn" | "fall"
    | "winter"
}

fn mention_with_pages(
  tokens: [Token],
  take date: Date,
  start: Int,
  date_end: Int,
  follows_authors: Bool = false,
) -> Mention {
  claim result.start == start and date_end <= result.end <= max(date_end, tokens.size)

  // The "c" of "2019a, c" isn't a Roman numeral.
  found = if next_letter(tokens, date, date_end) is none {
    read_pages(tokens, date_end)
  } else {
    none
  }

  may_be_figure = not follows_authors
    and found is none
    and date.is_plain_figures()
    and runs_on_into_word(tokens, date_end)
    and not pages.are_volumes(tokens, date_end)
  cue: Cue = if may_be_figure { :figure(date) } else { :date(date) }
  Mention { cue, pages: found, start, end: found?.end else date_end }
}

// Returns whether a word in lower case follows a date, other than one that often follows a
// citation.
fn runs_on_into_word(tokens: [Token], date_end: Int) -> Bool {
  var at = date_end
  while key_at(tokens, at) == "-" { at += 1 }
  word = tokens.get(at) else return false
  word.text.bytes.decode_char(0) is some((first, _))
    and unicode.is_lower(first)
    and not may_follow_year(word.key)
}

// Reads another work by the same authors, as in "2019, 2020", "2019; see also 2020" or "2019a, b".
fn read_next_mention(tokens: [Token], previous: Mention) -> Mention? {
  claim if result is some(next) { previous.end <= next.start < next.end <= tokens.size }

  if previous.cue is :date(earlier) and next_letter(tokens, earlier, previous.end) is some(at) {
    return mention_with_pages(tokens, Date { ..earlier, letter: tokens[at].key }, at, at + 1)
  }

  (start, is_signaled) = try next_in_series(tokens, previous.end)
  (date, end) = try read_date(tokens, start)
  stands_alone = ends_date(tokens, end) or pages.is_usual_ending(tokens, end)
  if is_signaled and (date.is_span() or not stands_alone) { return none }
  mention_with_pages(tokens, date, start, end)
}

// Returns where the next date of a series would start, and whether words such as "see also" lead
// to it.
fn next_in_series(tokens: [Token], end: Int) -> (Int, Bool)? {
  claim if result is some((start, _)) { start > end }

  item = next_item(tokens, end) else end
  var start = item
  loop {
    if tokens.get(start) is some(word) and is_signal_in_series(word.text) {
      start += 1
    } else if key_at(tokens, start) == "e"
        and key_at(tokens, start + 1) == "."
        and key_at(tokens, start + 2) == "g" {
      start += 3
    } else if start > item and key_at(tokens, start) is "." | "," {
      start += 1
    } else {
      break
    }
  }

  if start > end { (start, start > item) } else { none }
}

// Returns the position of the "b" in "2019a, b", given where "2019a" ends.
fn next_letter(tokens: [Token], date: Date, end: Int) -> Int? {
  (at, is_signaled) = try next_in_series(tokens, end)
  letter = (try tokens.get(at)).text
  if date.letter.is_empty() or not dates.is_letter(letter) or pages.is_volume_letter(tokens, at) {
    return none
  }

  if ends_item(key_at(tokens, at + 1)) and not is_signaled { return at }

  // Otherwise it has to be told from "a note", "t test" or "p 4".
  if not dates.is_later_letter(letter, date) or letter == "p" { return none }
  is_work = ends_date(tokens, at + 1)
    or pages.is_usual_ending(tokens, at + 1)
    or may_follow_letter(key_at(tokens, at + 1))
  if is_work { at } else { none }
}
