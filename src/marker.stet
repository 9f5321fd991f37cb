// Prints the numbers of works that are cited together, as in "[1–3, 5]" or "[1, p. 4; 2–3]".

// `pages` is empty if the whole work is cited.
pub data Numbered { number: Size, pages: Text = "" }

data Range { first: Size, last: Size, pages: Text }

spec fn covers(range: Range, work: Numbered) -> Bool {
  range.first <= work.number <= range.last and (work.pages == "" or range.pages == work.pages)
}

// A work that has pages stays out of every range, so that it's clear whose pages they are.
fn collapse(cited: [Numbered]) -> List<Range> {
  // Every work is there, with its pages.
  claim every work in cited {
    any range in result { covers(range, work) }
  }

  // No range takes in a work that wasn't cited, or gives it another's pages.
  claim every range in result {
    range.first <= range.last and every number in range.first..range.last + 1 {
      any work in cited { work.number == number and work.pages == range.pages }
    }
  }

  // A work's pages sort first, so that a mention of the whole work beside them counts as a repeat.
  ascending = cited.sorted_by(work => (work.number, work.pages.is_empty()))
  var ranges = List<Range>()
  for work in ascending {
    invariant every range in ranges {
      range.first <= range.last and every number in range.first..range.last + 1 {
        any seen in cited { seen.number == number and seen.pages == range.pages }
      }
    }

    if ranges.last() is some(range) {
      if range.last == work.number and (work.pages == "" or work.pages == range.pages) { continue }
      if range.last + 1 == work.number and range.pages == "" and work.pages == "" {
        ranges[ranges.size - 1].last = work.number
        continue
      }
    }

    ranges.push(Range { first: work.number, last: work.number, pages: work.pages })
  }

  ranges
}

pub fn text(cited: [Numbered]) -> Text {
  claim every work in cited { result.contains(work.pages) }

  ranges = collapse(cited)
  separator = if ranges.all(range => range.pages.is_empty()) { ", " } else { "; " }
  var printed = "["
  for at, range in ranges {
    invariant every seen in ranges[..at] { printed.contains(seen.pages) }

    if at > 0 { append(edit printed, separator) }
    append(edit printed, "{range.first}")
    if range.last > range.first { append(edit printed, "–{range.last}") }
    if not range.pages.is_empty() { append(edit printed, ", ") }
    append(edit printed, range.pages)
  }

  append(edit printed, "]")
  printed
}

fn append(edit printed: Text, more: Str) {
  claim printed.contains(more)
  claim every part: Text {
    if (old printed).contains(part) { printed.contains(part) }
  }

  printed.add(more)
}
