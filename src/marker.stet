// Prints the numbers of works that are cited together, as in "[1–3, 5]" or "[1, p. 4; 2–3]".
part proofs/marker

// `pages` is empty if the whole work is cited.
pub data Numbered { number: Size, pages: Text = "" }

data Range { first: Size, last: Size, pages: Text }

spec fn covers(range: Range, work: Numbered) -> Bool {
  range.first <= work.number <= range.last and (work.pages == "" or range.pages == work.pages)
}

spec fn stand_for(ranges: [Range], cited: [Numbered]) -> Bool {
  // Every work is there, with its pages.
  has_all = every work in cited {
    any range in ranges { covers(range, work) }
  }

  // No range takes in a work that wasn't cited, or gives it another's pages.
  has_no_other = every range in ranges {
    range.first <= range.last and every number in range.first..range.last + 1 {
      any work in cited { work.number == number and work.pages == range.pages }
    }
  }

  has_all and has_no_other and are_tidy(ranges)
}

// A work that has pages stays out of every range, so that it's clear whose pages they are. The
// numbers ascend, and no two neighbors could be one range.
spec fn are_tidy(ranges: [Range]) -> Bool {
  (every range in ranges { range.pages == "" or range.first == range.last })
    and every i in 1..ranges.size {
      are_whole = ranges[i - 1].pages == "" and ranges[i].pages == ""
      ranges[i].first >= ranges[i - 1].last + if are_whole { 2 } else { 0 }
    }
}

spec fn item(range: Range) -> [u8] {
  last = if range.last > range.first { "–".bytes + signed_decimal(range.last) } else { [] }
  signed_decimal(range.first)
    + last
    + if range.pages == "" { [] } else { ", ".bytes + range.pages.bytes }
}

spec fn bracketed(ranges: [Range]) -> [u8] {
  separator = if every range in ranges { range.pages == "" } { ", " } else { "; " }
  "[".bytes + ranges.map(item).join(separator) + "]"
}

// Returns whether `printed` is a pair of brackets that cites just these works and pages.
pub spec fn cites(printed: [u8], cited: [Numbered]) -> Bool {
  opaque
  any ranges: List<Range> { stand_for(ranges, cited) and printed == bracketed(ranges) }
}

fn collapse(cited: [Numbered]) -> List<Range> {
  claim stand_for(result, cited)

  // A work's pages sort first, so that a mention of the whole work beside them counts as a repeat.
  ascending = cited.sorted_by(work => (work.number, work.pages.is_empty()))
  var ranges = List<Range>()
  for at, work in ascending {
    invariant are_tidy(ranges)
    invariant if at == 0 {
      ranges.is_empty()
    } else {
      ranges.last()?.last == ascending[at - 1].number
    }

    invariant every seen in ascending[..at] {
      any range in ranges { covers(range, seen) }
    }

    invariant every range in ranges {
      range.first <= range.last and every number in range.first..range.last + 1 {
        any seen in cited { seen.number == number and seen.pages == range.pages }
      }
    }

    if ranges.last() is some(range) {
      if range.last == work.number and (work.pages == "" or work.pages == range.pages) { continue }
      if range.last + 1 == work.number and range.pages == "" and work.pages == "" {
        ranges[ranges.size - 1].last = work.number
        continue
      }
    }

    ranges.push(Range { first: work.number, last: work.number, pages: work.pages })
  }

  ranges
}

// Returns whether the pages directly follow the whole of that number.
spec fn shows_beside(printed: [u8], number: Int, pages: [u8]) -> Bool {
  pair = signed_decimal(number) + ", " + pages
  printed.contains("[".bytes + pair) or printed.contains("; ".bytes + pair)
}

pub fn text(cited: [Numbered]) -> Text {
  claim cites(result, cited)
  claim every work in cited {
    work.pages == "" or shows_beside(result, work.number, work.pages)
  }

  ranges = collapse(cited)
  separator = if ranges.all(range => range.pages.is_empty()) { ", " } else { "; " }
  var printed = "["
  for at, range in ranges {
    invariant printed == "[".bytes + ranges[..at].map(item).join(separator)

    if at > 0 { printed.add(separator) }
    printed.add("{range.first}")
    if range.last > range.first { printed.add("–{range.last}") }
    if not range.pages.is_empty() { printed.add(", {range.pages}") }
  }

  printed.add("]")
  prove printed == bracketed(ranges)
  prove every at, range in ranges {
    range.pages == "" or shows_beside(printed, range.first, range.pages)
  } by {
    pages_are_printed(ranges, at)
  }

  printed
}
