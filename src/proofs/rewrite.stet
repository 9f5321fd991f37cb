part of rewrite

pub proof fn untouched_is_kept(
  output: [u8],
  passage: [u8],
  tokens: [Token],
  replacements: [Replacement],
  start: Int,
  end: Int,
) {
  require is_rewritten(output, passage, tokens, replacements)
  require are_in_text_order(tokens), every token in tokens { token.end <= passage.size }
  require 0 <= start, end <= tokens.size
  require every part in replacements { part.end <= start or end <= part.start }
  claim is_kept(output, passage, tokens, start, end)

  if start < end and has_firm_ends(tokens, start, end) {
    spec from = tokens[start].start
    spec to = tokens[end - 1].end

    prove every runs: List<Replacement> {
      every cuts: List<Cut> {
        if are_cuts(runs, cuts, tokens, replacements)
            and with_cuts(passage, passage.size, cuts) == some(output) {
          output.contains(passage[from..to])
        }
      }
    } by {
      prove every run in runs { run.end <= start or end <= run.start } by {
        prove if run.start < end and start < run.end {
          gives_way(tokens, replacements, max(run.start, start))
        }
      }

      uncut_is_kept(passage, passage.size, cuts, from, to)
    }
  }
}

proof fn uncut_is_kept(passage: [u8], size: Int, cuts: [Cut], from: Int, to: Int) {
  require 0 <= from <= to <= size, every cut in cuts { cut.end <= from or to <= cut.start }
  claim if with_cuts(passage, size, cuts) is some(output) { output.contains(passage[from..to]) }
  decreases cuts.size

  if with_cuts(passage, size, cuts) is some(output) {
    if cuts.last() is some(cut) and to <= cut.start {
      uncut_is_kept(passage, cut.start, cuts[..cuts.size - 1], from, to)
    } else {
      prove appears_at(output, passage[from..to], output.size - (size - from))
    }
  }
}

pub proof fn replaced_is_cited(
  output: [u8],
  passage: [u8],
  tokens: [Token],
  replacements: [Replacement],
) {
  require is_rewritten(output, passage, tokens, replacements)
  claim every part in replacements {
    every work in part.works { is_cited(output, work) }
  }

  prove every cuts: List<Cut> {
    if with_cuts(passage, passage.size, cuts) == some(output) {
      every cut in cuts { output.contains(cut.numbers) }
    }
  } by {
    cuts_are_printed(passage, passage.size, cuts)
  }
}

proof fn cuts_are_printed(passage: [u8], size: Int, cuts: [Cut]) {
  claim if with_cuts(passage, size, cuts) is some(output) {
    every cut in cuts { output.contains(cut.numbers) }
  }

  decreases cuts.size

  if with_cuts(passage, size, cuts) is some(output)
      and cuts.last() is some(cut)
      and with_cuts(passage, cut.start, cuts[..cuts.size - 1]) is some(before) {
    cuts_are_printed(passage, cut.start, cuts[..cuts.size - 1])
    prove appears_at(output, cut.numbers, before.size)
  }
}
