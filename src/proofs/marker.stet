part of marker

proof fn pages_are_printed(ranges: [Range], at: Int) {
  require 0 <= at < ranges.size, are_tidy(ranges)

  spec range = ranges[at]
  claim if range.pages != "" { shows_beside(bracketed(ranges), range.first, range.pages) }

  if range.pages != "" {
    spec items = ranges.map(item)
    spec lead = if at == 0 { "[".bytes } else { "; ".bytes }
    spec before = if at == 0 { "".bytes } else { "[".bytes + items[..at].join("; ") }
    spec after = items[at + 1..].flat_map(later => "; ".bytes + later) + "]"
    spec number = signed_decimal(range.first) + ", "
    join_splits(items, at + 1, "; ")
    prove bracketed(ranges) == before + (lead + (number + range.pages.bytes)) + after
    contains_middle(before, lead + (number + range.pages.bytes), after)
  }
}

proof fn join_splits(items: [List<u8>], at: Int, separator: [u8]) {
  require 1 <= at <= items.size
  claim items.join(separator)
    == items[..at].join(separator) + items[at..].flat_map(later => separator + later)

  if at < items.size { join_splits(items[..items.size - 1], at, separator) }
}

proof fn contains_middle(before: [u8], part: [u8], after: [u8]) {
  claim (before + part + after).contains(part)
}
