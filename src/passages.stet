// Gathers lines into passages, so that a citation that's wrapped over several is read as a whole.
import ./brackets { Brackets }
import ./byline { may_continue }
import ./dates
import ./quotas { OverQuota, max_passage_size }
import ./roster { Roster }
import ./tokens { Token, key_at }

// This is enough for "al. [1921–22]", which may be spread over as many lines.
const max_recent_tokens = 7

pub type Gatherer {
  pub readonly held: Text = "",
  visible_size: Int = 0,  // of what's held
  brackets: Brackets = Brackets(),
  recent: List<Token> = [],
  follows_et_al: Bool = false,  // and nothing but dates has come since
}

pub fn Gatherer.new() -> Gatherer { Gatherer {} }

// Takes the next line, and returns the passage that it completes, or "" if a citation may run on.
pub fn Gatherer.add(edit self, line: Str, roster: Roster) -> Text {
  // Nothing is lost or reordered.
  claim if succeeds { result + @held == old @held + line + "\n" }

  if @held.size + line.size > max_passage_size { fail OverQuota.passage }
  words = tokens.split(line)
  for word in words { @brackets.pass(word.key, @visible_size + word.visible_start) }
  @visible_size += tokens.visible(line).size + 1
  @held.add(line)
  @held.add("\n")
  if words.is_empty() { return @finish() }

  for at, word in words {
    previous = if at > 0 { key_at(words, at - 1) } else { key_at(@recent, @recent.size - 1) }
    @follows_et_al = word.key == "al" or (@follows_et_al and may_continue_dates(previous, word.key))
  }

  @recent.extend(words.last_items(max_recent_tokens))
  @recent.remove_range(0, max(@recent.size - max_recent_tokens, 0))
  may_run_on = @brackets.are_open_at(@visible_size)
    or may_continue(words, roster)
    or @follows_et_al
    or may_stop_in_reprint(@recent, roster)
  if may_run_on { "" } else { @finish() }
}

// Returns whatever is held.
pub fn Gatherer.finish(edit self) -> Text {
  claim result == old @held and @held == ""

  replace(edit self, Gatherer {}).held
}

// Returns whether the token `key` may follow `previous` in the dates after an "et al.". It has to
// allow for everything that `read_unbracketed` reads.
fn may_continue_dates(previous: Str, key: Str) -> Bool {
  previous == "al" or match key {
    "," | "-" | "/" | "[" | "forthcoming" => true
    "]" => dates.starts_with_year(previous) or previous.to_u64() is not none
    "." => previous is "n" | "d" | "c"
    "in" => previous == ","
    "press" => previous == "in"
    else => dates.starts_with_year(key)
      or (dates.is_letter(key) and previous is "," | "-" | "/" | ".")
      or (key.to_u64() is not none and previous is "-" | "/")
  }
}

// Returns whether text that ends with `tokens` may have stopped within "Marx [1867] 1976".
fn may_stop_in_reprint(tokens: [Token], roster: Roster) -> Bool {
  opening = tokens.find_last_where(token => token.key == "[") else return false
  dates.bracketed_end(tokens, opening) == tokens.size and may_continue(tokens[..opening], roster)
}
