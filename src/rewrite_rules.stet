// What a rewritten passage has to be. These are the terms of rewrite's claims.
part of rewrite

pub spec fn are_in_order(replacements: [Replacement]) -> Bool {
  every j in 0..replacements.size {
    0 <= replacements[j].start < replacements[j].end
      and every i in 0..j { replacements[i].end <= replacements[j].start }
  }
}

spec fn takes_in(run: Replacement, part: Replacement) -> Bool {
  run.start <= part.start and part.end <= run.end
}

// Returns whether a token is replaced, or just separates a replacement from the one before.
spec fn gives_way(tokens: [Token], replacements: [Replacement], at: Int) -> Bool {
  any part in replacements {
    part.start <= at < part.end
      or (at == part.start - 1
        and key_of(tokens, at) is "," | ";"
        and any earlier in replacements { earlier.end == at })
  }
}

spec fn key_of(tokens: [Token], at: Int) -> Str {
  if 0 <= at < tokens.size { tokens[at].key } else { "" }
}

// A run is one or more replacements that share a pair of brackets.
spec fn are_runs(runs: [Replacement], tokens: [Token], replacements: [Replacement]) -> Bool {
  has_all = every part in replacements {
    any run in runs {
      takes_in(run, part) and every work in part.works { run.works.has(work) }
    }
  }

  has_no_other = every run in runs {
    every work in run.works {
      any part in replacements { takes_in(run, part) and part.works.has(work) }
    }
  }

  has_all and has_no_other and every run in runs {
    every at in run.start..run.end { gives_way(tokens, replacements, at) }
  }
}

// A cut takes a run's tokens, and perhaps the brackets around them. Or else it moves the run's
// opening parenthesis to the remark that follows, in place of a separator.
spec fn is_cut_for(cut: Cut, tokens: [Token], run: Replacement) -> Bool {
  (before, after) = (key_of(tokens, run.start - 1), key_of(tokens, run.end))
  is_enclosed = (before == "(" and after == ")") or (before == "[" and after == "]")
  marker.cites(cut.numbers, run.works)
    and if cut.reopens {
      run.is_narrative
        and before == "("
        and after is "," | ";"
        and cut.start == tokens[run.start - 1].start
        and tokens.get(run.end + 1)?.start == cut.end
    } else {
      margin = if is_enclosed { 1 } else { 0 }
      tokens.get(run.start - margin)?.start == cut.start
        and tokens.get(run.end - 1 + margin)?.end == cut.end
    }
}

spec fn are_cuts(
  runs: [Replacement],
  cuts: [Cut],
  tokens: [Token],
  replacements: [Replacement],
) -> Bool {
  are_in_order(replacements)
    and are_in_order(runs)
    and are_runs(runs, tokens, replacements)
    and cuts.size == runs.size
    and every i in 0..runs.size { is_cut_for(cuts[i], tokens, runs[i]) }
}

// Returns the first `size` bytes of a passage with the cuts made, or none if they overlap.
spec fn with_cuts(passage: [u8], size: Int, cuts: [Cut]) -> List<u8>? {
  decreases cuts.size

  if not 0 <= size <= passage.size { return none }
  cut = cuts.last() else return passage[..size]
  if not 0 <= cut.start <= cut.end <= size { return none }
  before = try with_cuts(passage, cut.start, cuts[..cuts.size - 1])
  before + cut.numbers.bytes + (if cut.reopens { " (".bytes } else { [] }) + passage[cut.end..size]
}

// Returns whether `output` is the passage with each replacement made, and no other change.
pub spec fn is_rewritten(
  output: [u8],
  passage: [u8],
  tokens: [Token],
  replacements: [Replacement],
) -> Bool {
  opaque
  any runs: List<Replacement> {
    any cuts: List<Cut> {
      are_cuts(runs, cuts, tokens, replacements)
        and with_cuts(passage, passage.size, cuts) == some(output)
    }
  }
}

// Returns whether the tokens from `start` up to `end` are in `output` as they were written. It
// leaves out a stretch that starts or ends with a mark that a neighbor's brackets could replace.
pub spec fn is_kept(output: [u8], passage: [u8], tokens: [Token], start: Int, end: Int) -> Bool {
  if start >= end or not has_firm_ends(tokens, start, end) { return true }
  tokens.get(start) is some(first)
    and tokens.get(end - 1) is some(last)
    and 0 <= first.start <= last.end <= passage.size
    and output.contains(passage[first.start..last.end])
}

spec fn has_firm_ends(tokens: [Token], start: Int, end: Int) -> Bool {
  key_of(tokens, start) is not ")" | "]" | "," | ";" and key_of(tokens, end - 1) is not "(" | "["
}

// Returns whether `output` has a pair of brackets that cites the work, with its pages.
pub spec fn is_cited(output: [u8], work: Numbered) -> Bool {
  any works: List<Numbered> {
    any numbers: Text {
      works.has(work) and marker.cites(numbers, works) and output.contains(numbers)
    }
  }
}
