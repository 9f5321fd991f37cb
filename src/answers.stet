// The office's answers to a paper's queries.
import unicode
import ./quotas { OverQuota, max_answers }
import ./tokens

// `entry` is a position in the list, and `written` is its number as the office sent it.
pub data Choice { entry: Size, written: Text }

pub type Verdict = keep | entry(Choice)

// Answers are numbered from 1. One with no `line` is for the whole paper.
pub data Answer { number: Int, line: Int?, verdict: Verdict, quotation: Text }

// Each case has the answer's number.
pub type BadAnswer = not_understood(Int) | no_entry(Int)

pub BadAnswer is Shown {
  fn text(self) -> Text {
    match self {
      :not_understood(number) => "answer {number} isn't understood"
      :no_entry(number) => "answer {number} names no entry"
    }
  }
}

pub type Answers { pub readonly sent: List<Answer> = [] }
  claim every at in 0..@sent.size { @sent[at].number == at + 1 }

pub fn Answers.new() -> Answers { Answers {} }

// Takes what follows the word ANSWER, for a list of `entry_count` entries.
pub fn Answers.add(edit self, text: Str, entry_count: Size) {
  if @sent.size >= max_answers { fail OverQuota.answers }
  number = @sent.size + 1
  answer = parse(text, number) else fail BadAnswer.not_understood(number)
  if answer.verdict is :entry(choice) and choice.entry >= entry_count {
    fail BadAnswer.no_entry(number)
  }

  @sent.push(answer)
}

fn parse(text: Str, number: Int) -> Answer? {
  shown = tokens.visible(text)
  (heading, rest) = shown.cut(':')
  quotation = unicode.trim(try rest)
  if quotation.is_empty() { return none }

  words = heading.split(' ').list()
  line: Int? = if words is ["line", digits, ..] { try parse_count(digits) } else { none }
  verdict: Verdict = match words {
    ["keep"] | ["line", _, "keep"] => :keep
    ["entry", written] | ["line", _, "entry", written] =>
      :entry(Choice { entry: (try parse_count(written)) - 1, written })
    else => return none
  }

  Answer { number, line, verdict, quotation }
}

// Reads one to nine digits that are above zero.
fn parse_count(digits: Str) -> Int? {
  count = try digits.to_u64()
  if digits.size <= 9 and count > 0 { Int(count) } else { none }
}
