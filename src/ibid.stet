// Reads an "ibid." with its own pages. Paper decides what it takes over from the citation before.
import ./brackets { Brackets }
import ./citations { Citation, Mention }
import ./dates { Date, read_date }
import ./names { Authors }
import ./pages { read_pages }
import ./roster { Roster }
import ./tokens { Token, key_at }
import ./vocabulary { follows_see }

pub fn read_ibid(all: [Token], at: Int, enclosing: Brackets, roster: Roster) -> Citation? {
  claim if result is some(citation) {
    citation.is_in_order() and citation.stray_start == at and citation.end() <= all.size
  }

  word = all[at]
  if not word.text.equals_no_case_ascii("ibid") { return none }
  if enclosing.parenthesis_at(word.visible_start) is none { return none }
  if key_at(all, at - 1) is not "(" | ";" and not follows_see(all, at) { return none }

  // Whether the passage has any tokens beyond the bracket's reach depends on where the lines break.
  tokens = all[..all.partition_point(token => enclosing.are_open_at(token.visible_start))]
  end = if key_at(tokens, at + 1) == "." { at + 2 } else { at + 1 }
  own = read_pages(tokens, end, needs_comma: false)
  mention = Mention { cue: :ibid, pages: own, start: at, end: own?.end else end }
  is_surname = roster.has_word(word) and key_at(tokens, at + 1) is not "." | ";" | ")"
  if own is none and (is_surname or leads_to_date(tokens, end)) { return none }
  Citation {
    authors: Authors { names: [] },
    style: :parenthetical,
    is_bracketed: true,
    is_modifier: false,
    stray_start: at,
    start: at,
    authors_end: at,
    mentions: [mention],
  }
}

// Returns whether a date follows `end`, with at most a comma and an opening bracket before it.
fn leads_to_date(tokens: [Token], end: Int) -> Bool {
  next = if key_at(tokens, end) == "," { end + 1 } else { end }
  read_date(tokens, if key_at(tokens, next) is "(" | "[" { next + 1 } else { next }) is not none
}
