// Finds a manuscript's own "[3]" or "[1, 4–6]", which a reader would take for the journal's.
import ./tokens { Token, key_at }

// Returns whether the tokens from `start` up to `end` are such a pair of brackets.
pub spec fn is_pair(tokens: [Token], start: Int, end: Int) -> Bool {
  0 <= start
    and start + 3 <= end <= tokens.size
    and tokens[start].key == "["
    and tokens[end - 1].key == "]"
    and every at in start + 1..end - 1 {
      is_number(tokens[at]) or (start + 1 < at < end - 2 and is_joint(tokens[at]))
    }
}

// Returns the end of the pair that opens at `start`.
pub fn pair_end(tokens: [Token], start: Int) -> Int? {
  claim if result is some(end) { is_pair(tokens, start, end) }
  claim if result is none {
    every end: Int { not is_pair(tokens, start, end) }
  }

  if key_at(tokens, start) != "[" { return none }
  for at in start + 1..tokens.size {
    if is_number(tokens[at]) { continue }
    if at == start + 1 { break }
    if tokens[at].key == "]" and is_number(tokens[at - 1]) { return at + 1 }
    if not is_joint(tokens[at]) { break }
  }

  none
}

fn is_number(token: Token) -> Bool { token.key.to_u64() is some(1..=999) }

fn is_joint(token: Token) -> Bool { token.key == "," or token.text is "-" | "‐" | "‑" | "–" }
