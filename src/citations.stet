// Finds the citations in a passage.
import ./bracketed { read_bracketed }
import ./brackets { Brackets }
import ./byline { Style }
import ./dates { Date, read_reprint }
import ./ibid { read_ibid }
import ./names { Authors }
import ./pages { Pages }
import ./roster { Roster }
import ./tokens { Token }
import ./unbracketed { read_unbracketed }

// How a mention says which work it means. A `figure` is a date that may be a figure in the prose,
// as in "China (2020 patients)", so it fits no work.
pub type Cue = date(Date) | figure(Date) | ibid

pub Cue is Shown {
  fn text(self) -> Text {
    match self {
      :date(date) | :figure(date) => "{date}"
      :ibid => "ibid."
    }
  }
}

// One date or "ibid." with its pages, which should stand for one work. Positions here count tokens.
pub data Mention { cue: Cue, pages: Pages?, start: Int, end: Int }

// `authors` has no names for an "ibid.", or a date that stands alone as in "she argues (2019)".
pub data Citation {
  authors: Authors,
  style: Style,
  is_bracketed: Bool,
  is_modifier: Bool,  // as in "(Lee's 2019 study)" or "(the Lee 2019 study)"
  stray_start: Int,   // of any words before `start` that may belong to the first name
  start: Int,
  authors_end: Int,
  mentions: List<Mention>,
}

pub fn Citation.is_ibid(self) -> Bool { @mentions is [only] and only.cue is :ibid }

// Returns whether the sentence needs the names.
pub fn Citation.are_authors_prose(self) -> Bool { @style is :narrative or @is_modifier }

pub spec fn Citation.end(self) -> Int { @mentions.last()?.end else @authors_end }

// The authors come first, and then each date with its pages. An "ibid." takes in no word before it.
pub spec fn Citation.is_in_order(self) -> Bool {
  0 <= @stray_start <= @start <= @authors_end
    and @mentions.size > 0
    and are_apart(@authors_end, @mentions)
    and every mention in @mentions {
      mention.cue is not :ibid or (@mentions.size == 1 and mention.start == @stray_start)
    }
}

spec fn are_apart(floor: Int, mentions: [Mention]) -> Bool {
  every j in 0..mentions.size {
    floor <= mentions[j].start < mentions[j].end
      and every i in 0..j { mentions[i].end <= mentions[j].start }
  }
}

pub spec fn are_in_order(found: [Citation]) -> Bool {
  every j in 0..found.size {
    found[j].is_in_order() and every i in 0..j { found[i].end() <= found[j].stray_start }
  }
}

pub fn find(tokens: [Token], roster: Roster) -> List<Citation> {
  // No token belongs to two citations, or to two dates.
  claim are_in_order(result)
  claim every citation in result { citation.end() <= tokens.size }

  var found = List<Citation>(), enclosing = Brackets(), at = 0, previous_end = 0
  while at < tokens.size {
    invariant every citation in found { citation.end() <= previous_end }

    candidate = if enclosing.are_open_at(tokens[at].visible_start) {
      read_ibid(tokens, at, enclosing, roster) else read_bracketed(tokens, previous_end, at, roster)
    } else {
      read_unbracketed(tokens, previous_end, at, roster)
    }

    if candidate is some(citation) {
      at = citation.mentions[citation.mentions.size - 1].end
      previous_end = at
      found.push(citation)
    } else if read_reprint(tokens, at) is some((_, end)) {
      at = end  // Neither of its years is a citation by itself.
    } else {
      enclosing.pass(tokens[at].key, tokens[at].visible_start)
      at += 1
    }
  }

  found
}
