// Finds the citations in a passage. Each has a date in parentheses or square brackets.
import ./byline { Byline, Style, read_byline }
import ./dates { Date, read_date }
import ./names { Authors }
import ./roster { Roster }
import ./tokens { Token, key_at }

// One date of a citation, which should stand for one work. Positions here count tokens.
pub data Mention { date: Date, start: Int, end: Int }

// `authors` has no names if a date stands alone, as in "she argues (2019)".
pub data Citation {
  authors: Authors,
  style: Style,
  start: Int,
  authors_end: Int,
  mentions: List<Mention>,
}

pub fn find(tokens: [Token], roster: Roster) -> List<Citation> {
  var found = List<Citation>(), depth = 0, at = 0, previous_end = 0
  while at < tokens.size {
    if depth > 0 and read_citation(tokens, previous_end, at, roster) is some(citation) {
      at = citation.mentions[citation.mentions.size - 1].end
      previous_end = at
      found.push(citation)
    } else {
      depth = depth_after(tokens[at], depth)
      at += 1
    }
  }

  found
}

// A closing bracket that has no partner, as in "1) first", doesn't count.
pub fn depth_after(token: Token, depth: Int) -> Int {
  match token.key {
    "(" | "[" => depth + 1
    ")" | "]" if depth > 0 => depth - 1
    else => depth
  }
}

// Reads the citation whose first date is at `at`, and whose authors start no earlier than `floor`.
fn read_citation(tokens: [Token], floor: Int, at: Int, roster: Roster) -> Citation? {
  first = try read_mention(tokens, at)
  if at == floor { return none }

  lead = tokens[at - 1].key
  style: Style = if lead is "(" | "[" { :narrative } else { :parenthetical }
  authors_end = if lead is "(" | "[" | "," { at - 1 } else { at }
  found = read_byline(tokens[floor..authors_end], style, roster)
  authors = found?.authors else Authors { names: [] }
  is_listed = authors.names.first() is some(name) and roster.has_surname(name)
  if not is_listed and not looks_like_citation(tokens, authors, first) { return none }

  start = if found is some(Byline { start: offset, .. }) { floor + offset } else { authors_end }
  var mentions: List<Mention> = [first]
  while read_next_mention(tokens, mentions[mentions.size - 1]) is some(next) { mentions.push(next) }
  Citation { authors, style, start, authors_end, mentions }
}

// Tells a citation of someone who isn't listed from a plain date or count, such as "(May 2019)",
// "Europe (1939–1945)" or "Oslo (1500 patients)". It only decides what's worth a query.
fn looks_like_citation(tokens: [Token], authors: Authors, mention: Mention) -> Bool {
  if mention.date.is_span() { return false }
  if authors.is_shortened { return true }

  lead = key_at(tokens, mention.start - 1)
  is_complete = ends_item(key_at(tokens, mention.end))
  if authors.names.is_empty() {
    follows_number = lead == "," and key_at(tokens, mention.start - 2).to_u64() is not none
    is_complete and lead is "(" | "," | "\"" | "”" and not follows_number
  } else {
    lead == "," or (is_complete and not is_time_of_year(lead))
  }
}

fn ends_item(key: Str) -> Bool { key is "," | ";" | ":" | ")" | "]" }

fn is_time_of_year(key: Str) -> Bool {
  key is "january" | "february" | "march" | "april" | "may" | "june" | "july" | "august"
    | "september" | "october" | "november" | "december" | "spring" | "summer" | "autumn" | "fall"
    | "winter"
}

fn read_mention(tokens: [Token], start: Int) -> Mention? {
  (date, end) = try read_date(tokens, start)
  Mention { date, start, end }
}

// Reads another work by the same authors, as in "2019, 2020" or "2019a, b".
fn read_next_mention(tokens: [Token], previous: Mention) -> Mention? {
  var start = previous.end
  if key_at(tokens, start) is "," | ";" { start += 1 }
  if key_at(tokens, start) == "and" { start += 1 }
  if start == previous.end { return none }

  letter = key_at(tokens, start)
  if not previous.date.letter.is_empty()
      and dates.is_letter(letter)
      and (ends_item(key_at(tokens, start + 1)) or key_at(tokens, start + 1) == "and") {
    return Mention { date: Date { ..previous.date, letter }, start, end: start + 1 }
  }

  read_mention(tokens, start)
}
