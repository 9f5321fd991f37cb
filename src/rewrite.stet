// Puts numbers in the place of citations, and copies the rest of a passage as it is.
import ./dates { read_reprint }
import ./marker { Numbered }
import ./pages { may_have_pages }
import ./tokens { Token, are_in_text_order, key_at }

// The tokens from `start` up to `end` give way to the numbers of `works`.
pub data Replacement { start: Int, end: Int, works: List<Numbered>, is_narrative: Bool }

pub spec fn are_in_order(replacements: [Replacement]) -> Bool {
  every j in 0..replacements.size {
    0 <= replacements[j].start < replacements[j].end
      and every i in 0..j { replacements[i].end <= replacements[j].start }
  }
}

spec fn takes_in(run: Replacement, part: Replacement) -> Bool {
  run.start <= part.start and part.end <= run.end
}

// Returns whether a token is replaced, or just separates a replacement from the one before.
spec fn gives_way(tokens: [Token], replacements: [Replacement], at: Int) -> Bool {
  any part in replacements {
    part.start <= at < part.end
      or (at == part.start - 1
        and key_of(tokens, at) is "," | ";"
        and any earlier in replacements { earlier.end == at })
  }
}

spec fn key_of(tokens: [Token], at: Int) -> Str {
  if 0 <= at < tokens.size { tokens[at].key } else { "" }
}

// A run is one or more replacements that share a pair of brackets.
spec fn are_runs(runs: [Replacement], tokens: [Token], replacements: [Replacement]) -> Bool {
  has_all = every part in replacements {
    any run in runs {
      takes_in(run, part) and every work in part.works { run.works.has(work) }
    }
  }

  has_no_other = every run in runs {
    every work in run.works {
      any part in replacements { takes_in(run, part) and part.works.has(work) }
    }
  }

  has_all and has_no_other and every run in runs {
    every at in run.start..run.end { gives_way(tokens, replacements, at) }
  }
}

// The bytes from `start` up to `end` give way to `numbers`, and then " (" if the cut `reopens`.
data Cut { start: Int, end: Int, numbers: Text, reopens: Bool = false }

// A cut takes a run's tokens, and perhaps the brackets around them. Or else it moves the run's
// opening parenthesis to the remark that follows, in place of a separator.
spec fn is_cut_for(cut: Cut, tokens: [Token], run: Replacement) -> Bool {
  (before, after) = (key_of(tokens, run.start - 1), key_of(tokens, run.end))
  is_enclosed = (before == "(" and after == ")") or (before == "[" and after == "]")
  marker.cites(cut.numbers, run.works)
    and if cut.reopens {
      run.is_narrative
        and before == "("
        and after is "," | ";"
        and cut.start == tokens[run.start - 1].start
        and tokens.get(run.end + 1)?.start == cut.end
    } else {
      margin = if is_enclosed { 1 } else { 0 }
      tokens.get(run.start - margin)?.start == cut.start
        and tokens.get(run.end - 1 + margin)?.end == cut.end
    }
}

spec fn are_cuts(
  runs: [Replacement],
  cuts: [Cut],
  tokens: [Token],
  replacements: [Replacement],
) -> Bool {
  are_in_order(replacements)
    and are_in_order(runs)
    and are_runs(runs, tokens, replacements)
    and cuts.size == runs.size
    and every i in 0..runs.size { is_cut_for(cuts[i], tokens, runs[i]) }
}

// Returns the first `size` bytes of a passage with the cuts made, or none if they overlap.
spec fn with_cuts(passage: [u8], size: Int, cuts: [Cut]) -> List<u8>? {
  decreases cuts.size

  if not 0 <= size <= passage.size { return none }
  cut = cuts.last() else return passage[..size]
  if not 0 <= cut.start <= cut.end <= size { return none }
  before = try with_cuts(passage, cut.start, cuts[..cuts.size - 1])
  before + cut.numbers.bytes + (if cut.reopens { " (".bytes } else { [] }) + passage[cut.end..size]
}

// Returns whether `output` is the passage with each replacement made, and no other change.
pub spec fn is_rewritten(
  output: [u8],
  passage: [u8],
  tokens: [Token],
  replacements: [Replacement],
) -> Bool {
  opaque
  any runs: List<Replacement> {
    any cuts: List<Cut> {
      are_cuts(runs, cuts, tokens, replacements)
        and with_cuts(passage, passage.size, cuts) == some(output)
    }
  }
}

pub fn apply(passage: Str, tokens: [Token], replacements: [Replacement]) -> Text {
  proved require are_in_order(replacements), are_in_text_order(tokens)
  claim is_rewritten(result, passage, tokens, replacements)

  runs = join_neighbors(tokens, replacements)
  var output = "", copied = 0
  spec var cuts = List<Cut>()
  for run in runs {
    invariant 0 <= copied and every size in copied..passage.size + 1 {
      with_cuts(passage, size, cuts) == some(output.bytes + passage.bytes[copied..size])
    }

    cut = cut_for(tokens, run)
    output.add(passage[copied..cut.start])
    output.add(cut.numbers)
    if cut.reopens { output.add(" (") }
    copied = cut.end
    spec cuts += [cut]
  }

  output + passage[copied..]
}

fn cut_for(tokens: [Token], run: Replacement) -> Cut {
  claim is_cut_for(result, tokens, run)
  claim if are_in_text_order(tokens) and run.start < run.end { 0 <= result.start <= result.end }

  numbers = marker.text(run.works)
  match (key_at(tokens, run.start - 1), key_at(tokens, run.end)) {
    ("(", ")") | ("[", "]") => Cut {
      start: tokens[run.start - 1].start,
      end: tokens[run.end].end,
      numbers,
    }

    // "Smith (2019, emphasis added)" becomes "Smith [1] (emphasis added)".
    ("(", "," | ";") if run.is_narrative and starts_remark(tokens, run.end + 1) => Cut {
      start: tokens[run.start - 1].start,
      end: tokens[run.end + 1].start,
      numbers,
      reopens: true,
    }
    else => Cut { start: tokens[run.start].start, end: tokens[run.end - 1].end, numbers }
  }
}

fn starts_remark(tokens: [Token], at: Int) -> Bool {
  tokens.get(at)?.is_word == true or read_reprint(tokens, at) is not none
}

// Citations that only a comma or a semicolon separates share one pair of brackets. One that's
// followed by a remark about pages stays apart, so that it's still clear whose pages they are.
fn join_neighbors(tokens: [Token], replacements: [Replacement]) -> List<Replacement> {
  proved require are_in_order(replacements)
  claim are_in_order(result) and are_runs(result, tokens, replacements)

  var runs = List<Replacement>()
  for at, next in replacements {
    invariant are_in_order(runs) and are_runs(runs, tokens, replacements[..at])

    remark = tokens[next.end..replacements.get(at + 1)?.start else tokens.size]
    is_neighbor = runs.last()?.end == next.start - 1 and key_at(tokens, next.start - 1) is "," | ";"
    if is_neighbor and not may_have_pages(remark) {
      edit run = runs[runs.size - 1]
      run.end = next.end
      run.works.extend(next.works)
    } else {
      runs.push(next)
    }
  }

  runs
}

// Returns whether the tokens from `start` up to `end` are in `output` as they were written. It
// leaves out a stretch that starts or ends with a mark that a neighbor's brackets could replace.
pub spec fn is_kept(output: [u8], passage: [u8], tokens: [Token], start: Int, end: Int) -> Bool {
  if start >= end or not has_firm_ends(tokens, start, end) { return true }
  tokens.get(start) is some(first)
    and tokens.get(end - 1) is some(last)
    and 0 <= first.start <= last.end <= passage.size
    and output.contains(passage[first.start..last.end])
}

spec fn has_firm_ends(tokens: [Token], start: Int, end: Int) -> Bool {
  key_of(tokens, start) is not ")" | "]" | "," | ";" and key_of(tokens, end - 1) is not "(" | "["
}

pub proof fn untouched_is_kept(
  output: [u8],
  passage: [u8],
  tokens: [Token],
  replacements: [Replacement],
  start: Int,
  end: Int,
) {
  require is_rewritten(output, passage, tokens, replacements)
  require are_in_text_order(tokens), every token in tokens { token.end <= passage.size }
  require 0 <= start, end <= tokens.size
  require every part in replacements { part.end <= start or end <= part.start }
  claim is_kept(output, passage, tokens, start, end)

  if start < end and has_firm_ends(tokens, start, end) {
    spec from = tokens[start].start
    spec to = tokens[end - 1].end

    prove every runs: List<Replacement> {
      every cuts: List<Cut> {
        if are_cuts(runs, cuts, tokens, replacements)
            and with_cuts(passage, passage.size, cuts) == some(output) {
          output.contains(passage[from..to])
        }
      }
    } by {
      prove every run in runs { run.end <= start or end <= run.start } by {
        prove if run.start < end and start < run.end {
          gives_way(tokens, replacements, max(run.start, start))
        }
      }

      uncut_is_kept(passage, passage.size, cuts, from, to)
    }
  }
}

proof fn uncut_is_kept(passage: [u8], size: Int, cuts: [Cut], from: Int, to: Int) {
  require 0 <= from <= to <= size, every cut in cuts { cut.end <= from or to <= cut.start }
  claim if with_cuts(passage, size, cuts) is some(output) { output.contains(passage[from..to]) }
  decreases cuts.size

  if with_cuts(passage, size, cuts) is some(output) {
    if cuts.last() is some(cut) and to <= cut.start {
      uncut_is_kept(passage, cut.start, cuts[..cuts.size - 1], from, to)
    } else {
      prove appears_at(output, passage[from..to], output.size - (size - from))
    }
  }
}

// Returns whether `output` has a pair of brackets that cites the work, with its pages.
pub spec fn is_cited(output: [u8], work: Numbered) -> Bool {
  any works: List<Numbered> {
    any numbers: Text {
      works.has(work) and marker.cites(numbers, works) and output.contains(numbers)
    }
  }
}

pub proof fn replaced_is_cited(
  output: [u8],
  passage: [u8],
  tokens: [Token],
  replacements: [Replacement],
) {
  require is_rewritten(output, passage, tokens, replacements)
  claim every part in replacements {
    every work in part.works { is_cited(output, work) }
  }

  prove every cuts: List<Cut> {
    if with_cuts(passage, passage.size, cuts) == some(output) {
      every cut in cuts { output.contains(cut.numbers) }
    }
  } by {
    cuts_are_printed(passage, passage.size, cuts)
  }
}

proof fn cuts_are_printed(passage: [u8], size: Int, cuts: [Cut]) {
  claim if with_cuts(passage, size, cuts) is some(output) {
    every cut in cuts { output.contains(cut.numbers) }
  }

  decreases cuts.size

  if with_cuts(passage, size, cuts) is some(output)
      and cuts.last() is some(cut)
      and with_cuts(passage, cut.start, cuts[..cuts.size - 1]) is some(before) {
    cuts_are_printed(passage, cut.start, cuts[..cuts.size - 1])
    prove appears_at(output, cut.numbers, before.size)
  }
}
