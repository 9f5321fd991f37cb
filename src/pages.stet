// Reads the pages, chapter or other part of a work that follow a citation's date.
import ./dates { parse_year, read_date, read_reprint }
import ./tokens { Token, ends_item, has_space_after, key_at }
import ./vocabulary { may_follow_pages }

// The tokens from `start` up to `end`. They're bare if they have no label, as in "Smith 2019: 45".
pub data Pages { start: Int, end: Int, is_bare: Bool }

// Bare pages get a label, since "[1, 45]" would cite work 45. "2:45" may be a volume and page, a
// chapter and verse or a time, so its label doesn't say which.
pub fn Pages.text(self, passage: Str, words: [Token]) -> Text {
  // Pages come back as they were written, but for a label, their spacing and their semicolons.
  spec source = tokens.source(passage, words[@start..@end])
  claim result.ends_with(source) or result.ends_with(source.replace(";", ","))

  var written = tokens.source(passage, words[@start..@end])
  if seem_to_cite_a_work(words[@start..@end]) { written = written.replace(";", ",") }
  if not @is_bare { return written }
  if has_colon(words[@start..@end]) { return "at {written}" }
  if is_one_page(words[@start..@end]) { "p. {written}" } else { "pp. {written}" }
}

// A page is still one with a subsection or a note.
fn is_one_page(words: [Token]) -> Bool { note_end(words, subsections_end(words, 1)) == words.size }

// Semicolons separate the works in a pair of brackets, so "[1, p. 4; 12]" would cite work 12.
fn seem_to_cite_a_work(words: [Token]) -> Bool {
  any at in 1..words.size {
    words[at - 1].key == ";" and words[at].key.to_u64() is not none and key_at(words, at + 1) != ":"
  }
}

type Label = page | pages | volume | part

table label_of(key: Str) -> Label? {
  "p" or "pg" or "page" => :page
  "pp" or "pages"       => :pages
  "vol" or "vols" or "volume" or "volumes" or "book" or "bk" => :volume
  "ch" or "chap" or "chapter" or "chapters" or "sec" or "section" or "§" => :part
  "para" or "paras" or "¶" or "table" or "fig" or "figure" or "note" => :part
  else                  => none
}

pub fn is_label(key: Str) -> Bool { label_of(key) is not none }

fn label_at(words: [Token], at: Int) -> Label? {
  word = try words.get(at)
  label_of(attached_label(word) else word.key)
}

// Returns the "p" of "p45" or the "pp" of "pp45". "P45" is a page's own name, as "S12" is.
fn attached_label(word: Token) -> Str? {
  match word.text.bytes {
    ['p', '0'..='9', ..] => "p"
    ['p', 'p', '0'..='9', ..] => "pp"
    else => none
  }
}

// `at` is the position just after the date. Bare pages after an "ibid." need no comma.
pub fn read_pages(words: [Token], at: Int, needs_comma: Bool = true) -> Pages? {
  claim if result is some(pages) { at <= pages.start <= pages.end <= words.size }

  has_lead = key_at(words, at) is "," | ":" | ";"
  lead = if has_lead or needs_comma { key_at(words, at) } else { "," }
  start = if has_lead { at + 1 } else { at }

  // In "(Smith, 2019; Table 2)", the table is the manuscript's own.
  if lead == ";" and label_at(words, start) is some(:volume | :part) { return none }

  labeled = labeled_end(words, start)
  var end = try (labeled else bare_end(words, start, lead))
  while key_at(words, end) == "," and labeled_end(words, end + 1) is some(next) { end = next }
  Pages { start, end, is_bare: labeled is none }
}

// Returns whether what starts at `at` is surely pages, even directly after a year.
pub fn need_no_comma(words: [Token], at: Int) -> Bool {
  word = words.get(at) else return false
  first = if label_at(words, at) is none { at } else { after_label(words, at) }
  word.key is "p" | "pp" or attached_label(word) is not none or page_start(words, first) > first
}

// Returns whether volumes and a page start at `at`, as in "ii–iii: 45", even if they aren't read.
pub fn are_volumes(words: [Token], at: Int) -> Bool {
  range_end(words, at) is some(end) and has_colon(words[at..end])
}

// Returns whether pages such as "p. 4" start at `at`. A chapter's or a volume's label doesn't
// count.
pub fn are_labeled_pages(words: [Token], at: Int) -> Bool {
  is_page_label(words, at) and labeled_end(words, at) is not none
}

fn labeled_end(words: [Token], start: Int) -> Int? {
  claim if result is some(end) { start <= end <= words.size }

  end = try labeled_list_end(words, start)

  // A volume's page needs no comma, as in "vol. 2 p. 45" or "vol. 2; p. 45".
  next = if key_at(words, end) == ";" { end + 1 } else { end }
  has_page = label_at(words, start) == :volume and is_page_label(words, next)
  if has_page { labeled_list_end(words, next) else end } else { end }
}

fn labeled_list_end(words: [Token], start: Int) -> Int? {
  claim if result is some(end) { start <= end <= words.size }

  label = try label_at(words, start)
  is_surname = words[start].text is "Page" | "Book" and is_year(words, start + 1)
  if is_surname { return none }
  first = after_label(words, start)
  end = try list_end(words, first, label)
  if label is :volume | :part or is_complete(words, first, end) { return end }

  // The colon of "p. 45: 30 patients died" starts a remark.
  for at in reverse first..end {
    if words[at].key == ":" and has_space_after(words, at) { return at }
  }

  end
}

fn is_page_label(words: [Token], at: Int) -> Bool { label_at(words, at) is some(:page | :pages) }

// Returns where the number starts that the label at `at` belongs to.
fn after_label(words: [Token], at: Int) -> Int {
  if attached_label(words[at]) is not none { return at }
  if key_at(words, at + 1) == "." { at + 2 } else { at + 1 }
}

fn bare_end(words: [Token], start: Int, lead: Str) -> Int? {
  claim if result is some(end) { start <= end <= words.size }

  may_be_pages = match lead {
    ":" => true
    ";" => false
    else => (lead == "," or page_start(words, start) > start)
      and not is_year(words, start)
      and not is_date_with_colon(words, start)
  }

  if not may_be_pages { return none }
  end = try list_end(words, start, none)

  // The "12, 15" of "12, 15 and 18 months" are counts too.
  runs_into_count =
    lead == "," and not has_colon(words[start..end]) and has_more_figures(words, end)
  if is_complete(words, start, end) and not runs_into_count { end } else { none }
}

// Returns whether a comma or an "and" at `end` leads to plain figures that aren't a year.
fn has_more_figures(words: [Token], end: Int) -> Bool {
  next = tokens.next_item(words, end) else return false
  words[end].key != ";"
    and key_at(words, next).to_u64() is not none
    and read_date(words, next) is none
}

// Returns whether the numbers from `start` up to `end` don't run on into prose, as "45 patients"
// and "2:1 ratio" do. Numbers with a colon are seldom counts, so more may follow them, and
// those with a note or "et seq." never are.
fn is_complete(words: [Token], start: Int, end: Int) -> Bool {
  next = key_at(words, end)
  may_end_pages = next is "." | "(" | "[" or is_usual_ending(words, end)
  ends_item(next)
    or (may_end_pages and has_colon(words[start..end]))
    or any at in start + 1..end { sequel_end(words, note_end(words, at)) > at }
}

// Returns whether what's at `at` often ends a citation, as "for a review" and a last period do.
pub fn is_usual_ending(words: [Token], at: Int) -> Bool {
  key = key_at(words, at)
  may_follow_pages(key) or (key == "." and key_at(words, at + 1) is ")" | "]")
}

fn has_colon(words: [Token]) -> Bool { words.any(word => word.key == ":") }

// Reads a list such as "4–7, 9 and 12".
fn list_end(words: [Token], start: Int, label: Label?) -> Int? {
  claim if result is some(end) { start <= end <= words.size }

  var end = try range_end(words, start), last = start
  first_page = page_start(words, start)
  while tokens.next_item(words, end) is some(next) {
    starts_new_list = next == end + 1 and words[end].key == "," and is_page_label(words, next)
    if starts_new_list or is_date_with_colon(words, next) { break }
    next_end = range_end(words, next) else break
    has_one_page = end == first_page + 1 and not words[end - 1].text.has('-')
    lacks_second_page = label == :pages and has_one_page
    is_page = is_complete(words, next, next_end)
      or (is_usual_ending(words, next_end) and not is_year(words, next))
      or (lacks_second_page and has_more_figures(words, end))
    if not is_page { break }

    // What looks like a year is another work, unless "pp." still lacks its second page, or the
    // pages are already that high.
    if is_year(words, next) {
      has_own_pages = key_at(words, next_end) == ":"
        or (key_at(words, next_end) == "," and label_at(words, next_end + 1) is not none)
      continues =
        lacks_second_page or (label != :page and is_as_high_as_year(words[page_start(words, last)]))
      if has_own_pages or words[end].key == ";" or not continues { break }
    }

    last = next
    end = next_end
  }

  end
}

// The "1980:" of "1977: 45, 1980: 7" isn't a volume, and nor is the "c:" of "2020a: 45, c: 7".
fn is_date_with_colon(words: [Token], at: Int) -> Bool {
  end = if key_at(words, at) == "c" { at + 1 } else { (read_date(words, at) else return false).1 }
  after_colon(words, end) is not none
}

// Reads "45", "45–47", "45 to 47", "2:45–3:10", "2A–D", "45 n. 3", "45 ff." or "45 et seq.".
fn range_end(words: [Token], start: Int) -> Int? {
  claim if result is some(end) { start <= end <= words.size }

  var end = try number_end(words, page_start(words, start))
  if after_dash(words, end) is some(second) {
    end = number_end(words, page_start(words, second))
      else short_half_end(words, end, second)
      else end
  }

  end = sequel_end(words, note_end(words, end))
  if key_at(words, end) is "f" | "ff" { end += 1 }
  if key_at(words, end - 1).ends_with("f") and key_at(words, end) == "." { end + 1 } else { end }
}

// Reads the "D" of "2A–D" or the "(d)" of "4(b)–(d)". The first half ends at `dash`.
fn short_half_end(words: [Token], dash: Int, start: Int) -> Int? {
  claim if result is some(end) { start <= end <= words.size }

  first = words[dash - 1].text
  if first == ")" {
    return subsections_end(words, try subsection_end(words, start))
  }

  // "2019a–d" is a date, and "2a—e.g." and "2A—T cells" lead to remarks.
  is_panel = first.bytes is [.., '0'..='9', from]
    and (try words.get(start)).text.bytes is [to]
    and (('a' <= from < to <= 'z') or ('A' <= from < to <= 'Z'))
    and parse_year(first) is none
  is_prose = (words[dash].text == "—" and not ends_item(key_at(words, start + 1)))
    or (key_at(words, start + 1) == "." and dates.is_letter(key_at(words, start + 2)))
  if is_panel and not is_prose { start + 1 } else { none }
}

// Passes over any "(2)(b)" that's attached to the number which ends at `start`.
fn subsections_end(words: [Token], start: Int) -> Int {
  claim result == start or start < result <= words.size

  var end = start
  while subsection_end(words, end) is some(next) and not has_space_after(words, end - 1) {
    end = next
  }

  end
}

// Reads "(b)", "(2)", "(iii)" or "(a–c)".
fn subsection_end(words: [Token], start: Int) -> Int? {
  claim if result is some(end) { start < end <= words.size }

  if key_at(words, start) != "(" { return none }
  var at = start + 1
  while words.get(at) is some(word)
      and (is_roman(word)
        or word.key.to_u64() is some(0..=999)
        or word.key.split(' ').all(dates.is_letter)) {
    if key_at(words, at + 1) == ")" { return at + 2 }
    if key_at(words, at + 1) is not "-" | "," { break }
    at += 2
  }

  none
}

// Passes over any "n. 3", "n3" or "nn. 3–4" at `start`.
fn note_end(words: [Token], start: Int) -> Int {
  claim result == start or start < result <= words.size

  label = words.get(start) else return start
  if label.text.strip_prefix("n")?.to_u64() is not none { return start + 1 }
  if label.key is not "n" | "nn" | "fn" | "note" | "notes" { return start }

  first = after_label(words, start)
  if words.get(first)?.has_digit() != true or is_year(words, first) { return start }
  if after_dash(words, first + 1) is some(last) and key_at(words, last).to_u64() is not none {
    last + 1
  } else {
    first + 1
  }
}

// Passes over any "et seq." at `start`.
fn sequel_end(words: [Token], start: Int) -> Int {
  claim result == start or start < result <= words.size

  at = if key_at(words, start) == "," { start + 1 } else { start }
  if key_at(words, at) != "et" or key_at(words, at + 1) is not "seq" | "seqq" { return start }
  if key_at(words, at + 2) == "." { at + 3 } else { at + 2 }
}

// Returns where a range's second half would start, if a dash or a "to" is at `at`.
fn after_dash(words: [Token], at: Int) -> Int? {
  if key_at(words, at) == "-" and key_at(words, at + 1) == "-" { return at + 2 }
  if key_at(words, at) == "-" or is_range_word(words, at) { at + 1 } else { none }
}

// The "to" of "compare Lee 2018, p. 4 to 2019" isn't a range's.
fn is_range_word(words: [Token], at: Int) -> Bool {
  key_at(words, at) is "to" | "through"
    and words.get(at + 1)?.has_digit() == words[at - 1].has_digit()
    and (not is_year(words, at + 1) or is_as_high_as_year(words[at - 1]))
}

// Returns where the last number starts in "2:45" or "1:30:40", or `start` if there's no colon.
fn page_start(words: [Token], start: Int) -> Int {
  claim result >= start

  var at = start
  while number_end(words, at) is some(end) and after_colon(words, end) is some(next) { at = next }
  at
}

// Returns where the next number starts, if a colon at `colon` leads to one.
fn after_colon(words: [Token], colon: Int) -> Int? {
  if key_at(words, colon) != ":" { return none }
  at = if is_page_label(words, colon + 1) { after_label(words, colon + 1) } else { colon + 1 }
  number = try words.get(at)
  if not is_numeral(words, at) { return none }

  // Some words look like Roman numerals, as in "45: I disagree" or "45: civil war".
  is_prose = (dates.is_letter(number.key) or number.key is "civic" | "civil" | "ill")
    and has_space_after(words, colon)
    and key_at(words, at + 1) is not ")" | "]" | ";" | "-"
  if is_prose { none } else { at }
}

// Returns whether the letter at `at` is a volume, as in "I: 45".
pub fn is_volume_letter(words: [Token], at: Int) -> Bool {
  words[at].text is "I" | "V" | "X" and after_colon(words, at + 1) is not none
}

// Reads "45", "xii", "S12", "3.2", "1,234" or "4(b)".
fn number_end(words: [Token], start: Int) -> Int? {
  claim if result is some(end) { start <= end <= words.size }

  if not is_numeral(words, start) or may_be_surname(words, start) { return none }

  var end = start + 1
  while words.get(end + 1)?.has_digit() == true
      and (words[end].key == "." or is_inner_comma(words, end)) {
    end += 2
  }

  subsections_end(words, end)
}

fn is_inner_comma(words: [Token], at: Int) -> Bool {
  words[at].key == ","
    and not has_space_after(words, at)
    and [at - 1, at + 1].all(side => words[side].key.to_u64() is some(0..=999))
}

fn is_numeral(words: [Token], at: Int) -> Bool {
  word = words.get(at) else return false
  word.has_digit() or (is_roman(word) and not dates.is_circa(words, at))
}

// A hyphenated range is one word.
pub fn is_roman(word: Token) -> Bool {
  letters = word.text.bytes
  word.is_word
    and (letters.all(letter => "ivxlc-".has(letter)) or letters.all(letter => "IVXLC-".has(letter)))
}

// Capitals aren't a numeral where a surname such as LI or XI could stand, unless they lead to a
// page, as in "XI: 45" or "XI–XII: 45".
fn may_be_surname(words: [Token], at: Int) -> Bool {
  if words[at].has_digit() or not words[at].is_capitalized() { return false }
  last = if after_dash(words, at + 1) is some(second) and is_numeral(words, second) {
    second
  } else {
    at
  }

  may_start_citation = key_at(words, at - 1) is "," | ";" | "and"
    or key_at(words, tokens.before(words, at, ".") - 1) == "ibid"
  may_start_citation and after_colon(words, last + 1) is none
}

pub fn is_year(words: [Token], at: Int) -> Bool {
  read_date(words, at) is some((date, _)) and not date.is_span()
}

fn is_as_high_as_year(page: Token) -> Bool {
  parse_year(page.key.trim_prefix(attached_label(page) else "")) is not none
}
