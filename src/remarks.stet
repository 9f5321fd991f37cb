// A remark after an "ibid." may point to other pages than those before it, as "esp. p. 9" does.
import ./brackets { Brackets }
import ./citations { Citation }
import ./tokens { Token }

// The position of the last token so far of each kind.
data Seen { prose: Int = -1, figure: Int = -1, quotation_note: Int = -1 }

fn Seen.pass(edit self, at: Int, token: Token, is_cited: Bool) {
  if token.has_digit() { @figure = at }
  if is_cited or not token.is_word or token.key == "and" { return }
  @prose = at
  if token.key.split(' ').any(word => word is "emphasis" | "italics" | "translation") {
    @quotation_note = at
  }
}

fn Seen.may_name_pages(self, from: Int) -> Bool {
  @prose >= from and (@quotation_note < from or @figure >= from)
}

// Returns whether each citation is an "ibid." that has such a remark before the next semicolon or
// closing bracket. Many may share one remark, so the passage is read just once for them all.
pub fn ibids_with_remarks(tokens: [Token], found: [Citation]) -> List<Bool> {
  var remarked = List.filled(found.size, false)
  if not found.any(citation => citation.is_ibid()) { return remarked }

  var enclosing = Brackets(), seen = Seen {}, judged = 0, next = 0
  for at, token in tokens {
    enclosing.pass(token.key, token.visible_start)
    is_cited = found.get(next) is some(citation)
      and citation.stray_start <= at
      and (citation.is_ibid() or not citation.authors.names.is_empty())
    seen.pass(at, token, is_cited)
    if found.get(next)?.mentions.last()?.end == at + 1 { next += 1 }

    goes_on = tokens.get(at + 1) is some(after)
      and after.key is not ";" | ")" | "]"
      and enclosing.are_open_at(after.visible_start)
    if goes_on { continue }
    for done in judged..next {
      if found[done].is_ibid() and seen.may_name_pages(found[done].mentions[0].end) {
        remarked[done] = true
      }
    }

    judged = next
  }

  remarked
}
