// Tracks the parentheses and square brackets that are open at a point in a passage.

// A bracket that's still open after this many visible bytes was never going to be closed.
const max_bracketed_size = 64 << 10

pub type Brackets { open_offsets: List<Int> = [], parenthesis_offsets: List<Int> = [] }

pub fn Brackets.new() -> Brackets { Brackets {} }

// Takes note of the next token. A closing bracket with no partner, as in "1) first", doesn't count.
pub fn Brackets.pass(edit self, key: Str, offset: Int) {
  if key is "(" | "[" { @open_offsets.push(offset) }
  if key == "(" { @parenthesis_offsets.push(offset) }
  if key is ")" | "]" and @open_offsets.pop() == @parenthesis_offsets.last() {
    _ = @parenthesis_offsets.pop()
  }
}

pub fn Brackets.are_open_at(self, offset: Int) -> Bool { last_reaches(@open_offsets, offset) }

// Returns where the innermost of the open parentheses starts.
pub fn Brackets.parenthesis_at(self, offset: Int) -> Int? {
  if last_reaches(@parenthesis_offsets, offset) { @parenthesis_offsets.last() } else { none }
}

fn last_reaches(starts: [Int], offset: Int) -> Bool {
  starts.last() is some(start) and offset - start <= max_bracketed_size
}
