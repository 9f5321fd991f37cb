// Finds the citations in a passage.
import unicode
import ./brackets { Brackets }
import ./byline { Byline, Style, may_continue, read_byline, stray_words_start }
import ./dates { Date, read_date, read_reprint }
import ./names { Authors }
import ./pages { Pages, read_pages }
import ./remarks { ibids_with_remarks }
import ./roster { Roster }
import ./tokens { Token, before, ends_item, has_space_after, is_tie, key_at, next_item }

// One date of a citation, which should stand for one work. Positions here count tokens.
pub data Mention {
  date: Date,
  pages: Pages?,
  may_be_figure: Bool = false,  // as in "China (2020 patients)", so it fits no work
  start: Int,
  end: Int,
}

// `authors` has no names if a date stands alone, as in "she argues (2019)". Nor does an "ibid.",
// whose one mention has that word in the place of a year.
pub data Citation {
  authors: Authors,
  style: Style,
  is_bracketed: Bool,
  is_modifier: Bool,  // as in "(Lee's 2019 study)" or "(the Lee 2019 study)"
  is_ibid: Bool = false,
  has_remark: Bool = false,  // for an "ibid." whose remark may name other pages
  stray_start: Int,          // of any words before `start` that may belong to the first name
  start: Int,
  authors_end: Int,
  mentions: List<Mention>,
}

// Returns whether the sentence needs the names.
pub fn Citation.are_authors_prose(self) -> Bool { @style is :narrative or @is_modifier }

pub spec fn Citation.end(self) -> Int { @mentions.last()?.end else @authors_end }

// The authors come first, and then each date with its pages. An "ibid." takes in no word before it.
pub spec fn Citation.is_in_order(self) -> Bool {
  0 <= @stray_start <= @start <= @authors_end
    and @mentions.size > 0
    and are_apart(@authors_end, @mentions)
    and (not @is_ibid or (@mentions.size == 1 and @mentions[0].start == @stray_start))
}

spec fn are_apart(floor: Int, mentions: [Mention]) -> Bool {
  every j in 0..mentions.size {
    floor <= mentions[j].start < mentions[j].end
      and every i in 0..j { mentions[i].end <= mentions[j].start }
  }
}

pub spec fn are_in_order(found: [Citation]) -> Bool {
  every j in 0..found.size {
    found[j].is_in_order() and every i in 0..j { found[i].end() <= found[j].stray_start }
  }
}

pub fn find(tokens: [Token], roster: Roster) -> List<Citation> {
  // No token belongs to two citations, or to two dates.
  claim are_in_order(result)
  claim every citation in result { citation.end() <= tokens.size }

  var found = List<Citation>(), enclosing = Brackets(), at = 0, previous_end = 0
  while at < tokens.size {
    invariant every citation in found { citation.end() <= previous_end }

    candidate = if enclosing.are_open_at(tokens[at].visible_start) {
      read_ibid(tokens, at, enclosing, roster) else read_citation(tokens, previous_end, at, roster)
    } else {
      read_unbracketed(tokens, previous_end, at, roster)
    }

    if candidate is some(citation) {
      at = citation.mentions[citation.mentions.size - 1].end
      previous_end = at
      found.push(citation)
    } else if read_reprint(tokens, at) is some((_, end)) {
      at = end  // Neither of its years is a citation by itself.
    } else {
      enclosing.pass(tokens[at].key, tokens[at].visible_start)
      at += 1
    }
  }

  for ibid in ibids_with_remarks(tokens, found) { found[ibid].has_remark = true }
  found
}

// Reads the citation whose first date is at `at`, and whose authors start no earlier than `floor`.
fn read_citation(tokens: [Token], floor: Int, at: Int, roster: Roster) -> Citation? {
  claim if result is some(citation) {
    citation.is_in_order() and citation.stray_start >= floor and citation.end() <= tokens.size
  }

  (date, date_end) = try read_date(tokens, at)
  if at == floor or roster.has_year_in_name(tokens, at) { return none }

  lead = tokens[at - 1].key
  style: Style = if lead is "(" | "[" { :narrative } else { :parenthetical }
  authors_end = if lead is "(" | "[" | "," { at - 1 } else { at }
  found = read_byline(tokens[floor..authors_end], style, roster)
  authors = found?.authors else Authors { names: [] }
  is_listed = authors.names.first() is some(name) and roster.has_surname(name)
  if not is_listed and (date.is_span() or not looks_like_citation(tokens, authors, at, date_end)) {
    return none
  }

  start = if found is some(Byline { start: offset, .. }) { floor + offset } else { authors_end }

  // Pages are read last, or a long list of numbers would be read again from each one.
  var mentions: List<Mention> = [
    mention_with_pages(tokens, date, at, date_end, follows_authors: style is :parenthetical),
  ]
  while read_next_mention(tokens, mentions[mentions.size - 1]) is some(next)
      and not roster.has_year_in_name(tokens, next.start) {
    mentions.push(next)
  }

  is_modifier = key_at(tokens, authors_end - 1) is "'s" | "'" or key_at(tokens, start - 1) == "the"
  stray_start = floor + stray_words_start(tokens[floor..start])
  Citation {
    authors,
    style,
    is_bracketed: true,
    is_modifier,
    stray_start,
    start,
    authors_end,
    mentions,
  }
}

fn read_ibid(all: [Token], at: Int, enclosing: Brackets, roster: Roster) -> Citation? {
  claim if result is some(citation) {
    citation.is_in_order() and citation.stray_start == at and citation.end() <= all.size
  }

  word = all[at]
  if not word.text.equals_no_case_ascii("ibid") { return none }
  if enclosing.parenthesis_at(word.visible_start) is none { return none }
  if key_at(all, at - 1) is not "(" | ";" and not follows_see(all, at) { return none }

  // Whether the passage has any tokens beyond the bracket's reach depends on where the lines break.
  tokens = all[..all.partition_point(token => enclosing.are_open_at(token.visible_start))]
  end = if key_at(tokens, at + 1) == "." { at + 2 } else { at + 1 }
  own = read_pages(tokens, end, needs_comma: false)
  mention = Mention { date: Date { year: "ibid." }, pages: own, start: at, end: own?.end else end }
  is_surname = roster.has_word(word) and key_at(tokens, at + 1) is not "." | ";" | ")"
  if own is none and (is_surname or leads_to_date(tokens, end)) { return none }
  Citation {
    authors: Authors { names: [] },
    style: :parenthetical,
    is_bracketed: true,
    is_modifier: false,
    is_ibid: true,
    stray_start: at,
    start: at,
    authors_end: at,
    mentions: [mention],
  }
}

// Returns whether "see", "see also" or "cf." is directly before the token at `at`.
fn follows_see(tokens: [Token], at: Int) -> Bool {
  key_at(tokens, before(tokens, at, "also") - 1) == "see"
    or key_at(tokens, before(tokens, at, ".") - 1) == "cf"
}

// Returns whether a date follows `end`, with at most a comma and an opening bracket before it.
fn leads_to_date(tokens: [Token], end: Int) -> Bool {
  next = if key_at(tokens, end) == "," { end + 1 } else { end }
  read_date(tokens, if key_at(tokens, next) is "(" | "[" { next + 1 } else { next }) is not none
}

// Without brackets, only "et al." and one date are surely a citation, as in "by Lee et al. 2019".
// More dates count if a period ends them, but not in "In Lee et al. 2019, 2000 patients died".
fn read_unbracketed(tokens: [Token], floor: Int, at: Int, roster: Roster) -> Citation? {
  claim if result is some(citation) {
    citation.is_in_order() and citation.stray_start >= floor and citation.end() <= tokens.size
  }

  authors_end = floor + (try et_al_end(tokens[floor..at]))
  (date, end) = try read_date_in_sentence(tokens, at)
  Byline { authors, start } = try read_byline(tokens[floor..authors_end], :narrative, roster)
  if not authors.is_shortened { return none }

  var mentions: List<Mention> = [Mention { date, pages: none, start: at, end }]
  while read_after_comma(tokens, mentions[mentions.size - 1]) is some(next) { mentions.push(next) }

  if not is_closing_period(tokens, mentions[mentions.size - 1].end) { mentions.truncate(1) }
  Citation {
    authors,
    style: :narrative,
    is_bracketed: false,
    is_modifier: false,
    stray_start: floor + start,
    start: floor + start,
    authors_end,
    mentions,
  }
}

// Whatever isn't tied to the year belongs to the sentence, and stays there.
fn read_date_in_sentence(tokens: [Token], at: Int) -> (Date, Int)? {
  claim if result is some((_, end)) { at < end <= tokens.size }

  reach = if is_tie(tokens, at + 1) or key_at(tokens, at + 1) == "/" { 3 } else { 1 }
  read_reprint(tokens, at) else read_date(tokens.first_items(at + reach), at)
}

// Reads the next date of a series outside brackets. "n.", "p." and "v." are abbreviations.
fn read_after_comma(tokens: [Token], previous: Mention) -> Mention? {
  claim if result is some(next) { previous.end <= next.start < next.end <= tokens.size }

  if key_at(tokens, previous.end) != "," { return none }
  start = previous.end + 1
  word = (try tokens.get(start)).text
  is_letter = word.bytes is ['a'..='z'] and word is not "n" | "p" | "v"
  (date, end) = if is_letter and not previous.date.letter.is_empty() {
    (Date { ..previous.date, letter: word }, start + 1)
  } else {
    try (read_date_in_sentence(tokens, start) else dates.read_undated(tokens, start))
  }

  Mention { date, pages: none, start, end }
}

// Returns whether a period directly follows a date, and isn't that of "c. 1900", "e.g." or
// "2000.5". The "c" of "a, b, c." is a work's, whatever the next sentence starts with.
fn is_closing_period(tokens: [Token], at: Int) -> Bool {
  if key_at(tokens, at) != "." or has_space_after(tokens, at - 1) { return false }
  next = tokens.get(at + 1) else return true
  is_alike = if tokens[at - 1].has_digit() { next.has_digit() } else { dates.is_letter(next.key) }
  is_circa = dates.is_circa(tokens, at - 1) and key_at(tokens, at - 3) != "b"
  not is_circa and (has_space_after(tokens, at) or not is_alike)
}

// Returns where the authors end, if the tokens before a date end with "al." and perhaps a comma.
fn et_al_end(tokens: [Token]) -> Int? {
  end = if tokens.last()?.key == "," { tokens.size - 1 } else { tokens.size }
  if tokens[..end].last_items(2).any(word => word.key == "al") { end } else { none }
}

// Returns whether the token `key` may follow `previous` in the dates after an "et al.". It has to
// allow for everything that `read_unbracketed` reads.
pub fn may_continue_dates(previous: Str, key: Str) -> Bool {
  previous == "al" or match key {
    "," | "-" | "/" | "[" | "forthcoming" => true
    "]" => dates.starts_with_year(previous) or previous.to_u64() is not none
    "." => previous is "n" | "d" | "c"
    "in" => previous == ","
    "press" => previous == "in"
    else => dates.starts_with_year(key)
      or (dates.is_letter(key) and previous is "," | "-" | "/" | ".")
      or (key.to_u64() is not none and previous is "-" | "/")
  }
}

// Returns whether text that ends with `tokens` may have stopped within "Marx [1867] 1976".
pub fn may_stop_in_reprint(tokens: [Token], roster: Roster) -> Bool {
  opening = tokens.find_last_where(token => token.key == "[") else return false
  dates.bracketed_end(tokens, opening) == tokens.size and may_continue(tokens[..opening], roster)
}

// Tells a citation of someone who isn't listed from a plain date or count, such as "(May 2019)" or
// "Oslo (1500 patients)", which is from `start` up to `end`. It only decides what's worth a query.
fn looks_like_citation(tokens: [Token], authors: Authors, start: Int, end: Int) -> Bool {
  if authors.is_shortened { return true }

  lead = key_at(tokens, start - 1)
  is_complete = ends_date(tokens, end)
  if authors.names.is_empty() {
    follows_number = lead == "," and ends_with_number(tokens[..start - 1])
    is_complete
      and (follows_see(tokens, start) or (lead is "(" | "," | "\"" | "”" and not follows_number))
  } else {
    lead == "," or (is_complete and not is_time_of_year(lead))
  }
}

// Returns whether a date that ends at `end` doesn't run on into prose, as in "2019 census".
fn ends_date(tokens: [Token], end: Int) -> Bool {
  ends_item(key_at(tokens, end)) or pages.need_no_comma(tokens, end)
}

fn ends_with_number(tokens: [Token]) -> Bool {
  key_at(tokens, tokens.size - 1).to_u64() is not none
    or [4, 6].any(size => read_reprint(tokens, tokens.size - size)?.1 == tokens.size)
}

fn is_time_of_year(key: Str) -> Bool {
  key is "january" | "february" | "march" | "april" | "may" | "june" | "july" | "august"
    | "september" | "october" | "november" | "december" | "spring" | "summer" | "autumn" | "fall"
    | "winter"
}

fn mention_with_pages(
  tokens: [Token],
  take date: Date,
  start: Int,
  date_end: Int,
  follows_authors: Bool = false,
) -> Mention {
  claim result.start == start and date_end <= result.end <= max(date_end, tokens.size)

  // The "c" of "2019a, c" isn't a Roman numeral.
  found = if next_letter(tokens, date, date_end) is none {
    read_pages(tokens, date_end)
  } else {
    none
  }

  may_be_figure = not follows_authors
    and found is none
    and date.is_plain_figures()
    and runs_on_into_word(tokens, date_end)
    and not pages.are_volumes(tokens, date_end)
  Mention { date, pages: found, may_be_figure, start, end: found?.end else date_end }
}

// Returns whether a word in lower case follows a date, other than one that often follows a
// citation.
fn runs_on_into_word(tokens: [Token], date_end: Int) -> Bool {
  var at = date_end
  while key_at(tokens, at) == "-" { at += 1 }
  word = tokens.get(at) else return false
  word.text.bytes.decode_char(0) is some((first, _))
    and unicode.is_lower(first)
    and word.key is not "and" | "or" | "for" | "on" | "in" | "among" | "see" | "cf" | "passim"
}

// Reads another work by the same authors, as in "2019, 2020", "2019; see also 2020" or "2019a, b".
fn read_next_mention(tokens: [Token], previous: Mention) -> Mention? {
  claim if result is some(next) { previous.end <= next.start < next.end <= tokens.size }

  if next_letter(tokens, previous.date, previous.end) is some(at) {
    return mention_with_pages(tokens, Date { ..previous.date, letter: tokens[at].key }, at, at + 1)
  }

  (start, is_signaled) = try next_in_series(tokens, previous.end)
  (date, end) = try read_date(tokens, start)
  stands_alone = ends_date(tokens, end) or pages.is_usual_ending(tokens, end)
  if is_signaled and (date.is_span() or not stands_alone) { return none }
  mention_with_pages(tokens, date, start, end)
}

// Returns where the next date of a series would start, and whether words such as "see also" lead
// to it.
fn next_in_series(tokens: [Token], end: Int) -> (Int, Bool)? {
  claim if result is some((start, _)) { start > end }

  item = next_item(tokens, end) else end
  var start = item
  loop {
    word = tokens.get(start)?.text else ""  // With a capital, "See" may be a surname.
    if word is "see" | "also" | "but" | "or" | "cf" | "esp" | "especially" {
      start += 1
    } else if key_at(tokens, start) == "e"
        and key_at(tokens, start + 1) == "."
        and key_at(tokens, start + 2) == "g" {
      start += 3
    } else if start > item and key_at(tokens, start) is "." | "," {
      start += 1
    } else {
      break
    }
  }

  if start > end { (start, start > item) } else { none }
}

// Returns the position of the "b" in "2019a, b", given where "2019a" ends.
fn next_letter(tokens: [Token], date: Date, end: Int) -> Int? {
  (at, is_signaled) = try next_in_series(tokens, end)
  letter = (try tokens.get(at)).text
  if date.letter.is_empty() or not dates.is_letter(letter) or pages.is_volume_letter(tokens, at) {
    return none
  }

  if ends_item(key_at(tokens, at + 1)) and not is_signaled { return at }

  // Otherwise it has to be told from "a note", "t test" or "p 4".
  if not dates.is_later_letter(letter, date) or letter == "p" { return none }
  is_work = ends_date(tokens, at + 1)
    or pages.is_usual_ending(tokens, at + 1)
    or key_at(tokens, at + 1) is "in" | "with" | "among" | "who" | "or" | "but" | "respectively"
  if is_work { at } else { none }
}
