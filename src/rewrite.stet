// Puts numbers in the place of citations, and copies the rest of a passage as it is.
import ./dates { read_reprint }
import ./marker { Numbered }
import ./pages { may_have_pages }
import ./tokens { Token, key_at }

// The tokens from `start` up to `end` give way to the numbers of `works`.
pub data Replacement { start: Int, end: Int, works: List<Numbered>, is_narrative: Bool }

// `replacements` are in the order of the text, and don't overlap.
pub fn apply(passage: Str, tokens: [Token], replacements: [Replacement]) -> Text {
  var output = "", copied = 0
  for run in join_neighbors(tokens, replacements) {
    numbers = marker.text(run.works)
    (start, end, text) = match (key_at(tokens, run.start - 1), key_at(tokens, run.end)) {
      ("(", ")") | ("[", "]") => (tokens[run.start - 1].start, tokens[run.end].end, numbers)

      // "Smith (2019, emphasis added)" becomes "Smith [1] (emphasis added)".
      ("(", "," | ";") if run.is_narrative and starts_remark(tokens, run.end + 1) =>
        (tokens[run.start - 1].start, tokens[run.end + 1].start, "{numbers} (")
      else => (tokens[run.start].start, tokens[run.end - 1].end, numbers)
    }

    output.add(passage[copied..start])
    output.add(text)
    copied = end
  }

  output + passage[copied..]
}

fn starts_remark(tokens: [Token], at: Int) -> Bool {
  tokens.get(at)?.is_word == true or read_reprint(tokens, at) is not none
}

// Citations that only a comma or a semicolon separates share one pair of brackets. One that's
// followed by a remark about pages stays apart, so that it's still clear whose pages they are.
fn join_neighbors(tokens: [Token], replacements: [Replacement]) -> List<Replacement> {
  var runs = List<Replacement>()
  for at, next in replacements {
    remark = tokens[next.end..replacements.get(at + 1)?.start else tokens.size]
    is_neighbor = runs.last()?.end == next.start - 1 and key_at(tokens, next.start - 1) is "," | ";"
    if is_neighbor and not may_have_pages(remark) {
      edit run = runs[runs.size - 1]
      run.end = next.end
      run.works.extend(next.works)
    } else {
      runs.push(next)
    }
  }

  runs
}
