// Prints the numbers of works that are cited together, as in "[1–3, 5]" or "[1, p. 4; 2–3]".

// `pages` is empty if the whole work is cited.
pub data Numbered { number: Size, pages: Text = "" }

data Range { first: Size, last: Size, pages: Text }

spec fn covers(range: Range, work: Numbered) -> Bool {
  range.first <= work.number <= range.last and (work.pages == "" or range.pages == work.pages)
}

// A work that has pages stays out of every range, so that it's clear whose pages they are.
fn collapse(cited: [Numbered]) -> List<Range> {
  // Every work is there, with its pages.
  claim every work in cited {
    any range in result { covers(range, work) }
  }

  // No range takes in a work that wasn't cited, or gives it another's pages.
  claim every range in result {
    range.first <= range.last and every number in range.first..range.last + 1 {
      any work in cited { work.number == number and work.pages == range.pages }
    }
  }

  var ranges = List<Range>()
  for done, work in cited {
    invariant every seen in cited[..done] {
      any range in ranges { covers(range, seen) }
    }

    invariant every range in ranges {
      range.first <= range.last and every number in range.first..range.last + 1 {
        any seen in cited { seen.number == number and seen.pages == range.pages }
      }
    }

    if ranges.last() is some(range) {
      if range.last == work.number and (work.pages == "" or work.pages == range.pages) { continue }
      if range.last + 1 == work.number and range.pages == "" and work.pages == "" {
        ranges[ranges.size - 1].last = work.number
        continue
      }
    }

    ranges.push(Range { first: work.number, last: work.number, pages: work.pages })
  }

  ranges
}

pub fn text(cited: [Numbered]) -> Text {
  // A work's pages sort first, so that a mention of the whole work beside them counts as a repeat.
  ranges = collapse(cited.sorted_by(work => (work.number, work.pages.is_empty())))
  separator = if ranges.all(range => range.pages.is_empty()) { ", " } else { "; " }
  "[{ranges.map(range_text).join(separator)}]"
}

fn range_text(range: Range) -> Text {
  claim result.ends_with(range.pages)

  numbers = if range.first == range.last { "{range.first}" } else { "{range.first}–{range.last}" }
  if range.pages.is_empty() { numbers } else { "{numbers}, {range.pages}" }
}
