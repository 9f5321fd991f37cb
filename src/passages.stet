// Gathers lines into passages, so that a citation that's wrapped over several is read as a whole.
import ./byline { may_continue }
import ./quotas { OverQuota, max_passage_size }
import ./roster { Roster }
import ./tokens

// A bracket that's still open after this many bytes was never going to be closed.
const max_bracketed_size = 64 << 10

// `open_brackets` has their offsets in `held`.
pub type Gatherer { pub readonly held: Text = "", open_brackets: List<Int> = [] }

pub fn Gatherer.new() -> Gatherer { Gatherer {} }

// Takes the next line, and returns the passage that it completes, or "" if a citation may run on.
pub fn Gatherer.add(edit self, line: Str, roster: Roster) -> Text {
  // Nothing is lost or reordered.
  claim if succeeds { result + @held == old @held + line + "\n" }

  if @held.size + line.size > max_passage_size { fail OverQuota.passage }
  words = tokens.split(line)
  for word in words {
    if word.key is "(" | "[" { @open_brackets.push(@held.size + word.start) }
    if word.key is ")" | "]" { _ = @open_brackets.pop() }
  }

  @held.add(line)
  @held.add("\n")

  is_bracketed = @open_brackets.last() is some(start) and @held.size - start <= max_bracketed_size
  if not words.is_empty() and (is_bracketed or may_continue(words, roster)) {
    ""
  } else {
    @finish()
  }
}

// Returns whatever is held.
pub fn Gatherer.finish(edit self) -> Text {
  claim result == old @held and @held == ""

  replace(edit self, Gatherer {}).held
}
