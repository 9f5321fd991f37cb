// Puts numbers in the place of citations, and copies the rest of a passage as it is.
part rewrite_rules, proofs/rewrite

import ./dates { read_reprint }
import ./marker { Numbered }
import ./remarks { may_be_about_one_work, runs_on }
import ./tokens { Token, are_in_text_order, key_at }

// The tokens from `start` up to `end` give way to the numbers of `works`.
pub data Replacement {
  start: Int,
  end: Int,
  works: List<Numbered>,
  is_narrative: Bool,
  is_bracketed: Bool,
  ends_with_pages: Bool,
}

// The bytes from `start` up to `end` give way to `numbers`, and then " (" if the cut `reopens`.
data Cut { start: Int, end: Int, numbers: Text, reopens: Bool = false }

pub fn apply(passage: Str, tokens: [Token], replacements: [Replacement]) -> Text {
  proved require are_in_order(replacements), are_in_text_order(tokens)
  claim is_rewritten(result, passage, tokens, replacements)

  runs = join_neighbors(tokens, replacements)
  var output = "", copied = 0
  spec var cuts = List<Cut>()
  for run in runs {
    invariant 0 <= copied and every size in copied..passage.size + 1 {
      with_cuts(passage, size, cuts) == some(output.bytes + passage.bytes[copied..size])
    }

    cut = cut_for(tokens, run)
    output.add(passage[copied..cut.start])
    output.add(cut.numbers)
    if cut.reopens { output.add(" (") }
    copied = cut.end
    spec cuts += [cut]
  }

  output + passage[copied..]
}

fn cut_for(tokens: [Token], run: Replacement) -> Cut {
  claim is_cut_for(result, tokens, run)
  claim if are_in_text_order(tokens) and run.start < run.end { 0 <= result.start <= result.end }

  numbers = marker.text(run.works)
  match (key_at(tokens, run.start - 1), key_at(tokens, run.end)) {
    ("(", ")") | ("[", "]") => Cut {
      start: tokens[run.start - 1].start,
      end: tokens[run.end].end,
      numbers,
    }

    // "Smith (2019, emphasis added)" becomes "Smith [1] (emphasis added)".
    ("(", "," | ";") if run.is_narrative and starts_remark(tokens, run.end + 1) => Cut {
      start: tokens[run.start - 1].start,
      end: tokens[run.end + 1].start,
      numbers,
      reopens: true,
    }
    else => Cut { start: tokens[run.start].start, end: tokens[run.end - 1].end, numbers }
  }
}

fn starts_remark(tokens: [Token], at: Int) -> Bool {
  tokens.get(at)?.is_word == true or read_reprint(tokens, at) is not none
}

// Citations that only a comma or a semicolon separates share one pair of brackets. One that's
// followed by a remark about pages stays apart, so that it's still clear whose pages they are.
// A series outside brackets ends its sentence, so it has no remark.
fn join_neighbors(tokens: [Token], replacements: [Replacement]) -> List<Replacement> {
  proved require are_in_order(replacements)
  claim are_in_order(result) and are_runs(result, tokens, replacements)

  var runs = List<Replacement>()
  for at, next in replacements {
    invariant are_in_order(runs) and are_runs(runs, tokens, replacements[..at])

    remark = tokens[next.end..replacements.get(at + 1)?.start else tokens.size]
    is_neighbor = runs.last()?.end == next.start - 1 and key_at(tokens, next.start - 1) is "," | ";"
    if is_neighbor and not stays_apart(next, remark) {
      edit run = runs[runs.size - 1]
      run.end = next.end
      run.works.extend(next.works)
    } else {
      runs.push(next)
    }
  }

  runs
}

fn stays_apart(cited: Replacement, remark: [Token]) -> Bool {
  cited.is_bracketed
    and ((cited.ends_with_pages and runs_on(remark)) or may_be_about_one_work(remark))
}
