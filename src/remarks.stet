// A remark is the author's own words after a citation. It stays in the text, but it may keep a
// number apart from its neighbors, or keep an "ibid." from repeating pages.
import ./brackets { Brackets }
import ./citations { Citation }
import ./dates { read_date, read_reprint }
import ./pages { are_labeled_pages, is_label, is_roman, is_usual_ending, is_year }
import ./tokens { Token, key_at }
import ./vocabulary { is_about_one_work, is_about_quotation }

// Returns whether what follows pages starts with a remark, with no comma or semicolon before it.
pub fn runs_on(remark: [Token]) -> Bool {
  first = remark.first_where(word => word.key != ".") else return false
  first.key is not "," | ";" | ")" | "]" and not (remark.size == 1 and first.key is "and" | "or")
}

// Returns whether a remark may have pages in a form that isn't read here, as "esp. slide 4" does,
// or has a word such as "passim" after a comma.
pub fn may_be_about_one_work(remark: [Token]) -> Bool {
  var at = 0, follows_comma = false
  while remark.get(at) is some(word) and word.key is not ")" | "]" {
    if word.key == ";" { return starts_with_pages(remark[at + 1..]) }

    is_number = if word.has_digit() { not is_year(remark, at) } else { is_roman_page(remark, at) }
    if is_number or is_label(word.key) { return true }
    if follows_comma and word.key.split(' ').any(is_about_one_work) { return true }
    if word.key == "," { follows_comma = true }
    at = if read_reprint(remark, at) is some((_, end)) { end } else { at + 1 }
  }

  false
}

// The "i" of "i.e." isn't a page, and nor is the "c" of "2020a, b, c".
fn is_roman_page(remark: [Token], at: Int) -> Bool {
  word = remark[at]
  is_abbreviation =
    word.key.size == 1 and key_at(remark, at + 1) == "." and not is_usual_ending(remark, at + 1)
  is_roman(word) and word.key != "c" and not is_abbreviation
}

// After a semicolon, pages need their label, and those that follow a date are another citation's.
fn starts_with_pages(remark: [Token]) -> Bool {
  for at, word in remark {
    if word.key is ";" | ")" | "]" or read_date(remark, at) is not none { break }
    if are_labeled_pages(remark, at) { return true }
  }

  false
}

// The position of the last token so far of each kind.
data Seen { prose: Int = -1, figure: Int = -1, quotation_note: Int = -1 }

fn Seen.pass(edit self, at: Int, token: Token, is_cited: Bool) {
  if token.has_digit() { @figure = at }
  if is_cited or not token.is_word or token.key == "and" { return }
  @prose = at
  if token.key.split(' ').any(is_about_quotation) { @quotation_note = at }
}

// A remark after an "ibid." may point to other pages than those before it, as "esp. p. 9" does.
fn Seen.may_name_pages(self, from: Int) -> Bool {
  @prose >= from and (@quotation_note < from or @figure >= from)
}

// Returns whether each citation is an "ibid." that has such a remark before the next semicolon or
// closing bracket. The list is empty if there's no "ibid.". Many may share one remark, so the
// passage is read just once for them all.
pub fn ibids_with_remarks(tokens: [Token], found: [Citation]) -> List<Bool> {
  if not found.any(citation => citation.is_ibid()) { return [] }

  var remarked = List.filled(found.size, false)
  var enclosing = Brackets(), seen = Seen {}, judged = 0, next = 0
  for at, token in tokens {
    enclosing.pass(token.key, token.visible_start)
    is_cited = found.get(next) is some(citation)
      and citation.stray_start <= at
      and (citation.is_ibid() or not citation.authors.names.is_empty())
    seen.pass(at, token, is_cited)
    if found.get(next)?.mentions.last()?.end == at + 1 { next += 1 }

    goes_on = tokens.get(at + 1) is some(after)
      and after.key is not ";" | ")" | "]"
      and enclosing.are_open_at(after.visible_start)
    if goes_on { continue }
    for done in judged..next {
      if found[done].is_ibid() and seen.may_name_pages(found[done].mentions[0].end) {
        remarked[done] = true
      }
    }

    judged = next
  }

  remarked
}
