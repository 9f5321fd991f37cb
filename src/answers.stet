// The office's answers to a paper's queries, and which of them settles a query.
import unicode
import ./quotas { OverQuota, max_answers }
import ./tokens

// `entry` is a position in the list, and `written` is its number as the office sent it.
pub data Choice { entry: Size, written: Text }

pub type Verdict = keep | entry(Choice)

// Answers are numbered from 1. One with no `line` is for the whole paper.
pub data Answer { number: Int, line: Int?, verdict: Verdict, quotation: Text }

// Returns the answer as it holds for an "ibid." after the citation that it settled. A `keep` names
// no work, so it doesn't. The old quotation isn't copied, since it may be long.
pub fn Answer.for_ibid(self) -> Answer? {
  if @verdict is :keep { return none }
  Answer { number: @number, line: none, verdict: @verdict, quotation: "ibid." }
}

pub type Subject = citation | lone_date | own_numbers

// What an answer has to match in a query. `without_pages` is the quotation as far as its date.
pub data Question { line: Int, subject: Subject, quotation: Text, without_pages: Text }

spec fn Answer.covers(self, question: Question) -> Bool {
  suits_subject = match question.subject {
    :citation => true
    :lone_date => @verdict is :keep or @line is not none
    :own_numbers => @verdict is :keep
  }

  suits_subject
    and (@line is none or @line == question.line)
    and (@quotation == question.quotation or @quotation == question.without_pages)
}

// A line counts for more than pages do.
spec fn Answer.rank(self, question: Question) -> Int {
  (if @line is none { 0 } else { 2 }) + if @quotation == question.without_pages { 0 } else { 1 }
}

// Answers that have the same scope cover the same queries, so only the last of them can settle any.
data Scope { line: Int?, quotation: Text, is_keep: Bool }

fn Answer.scope(self) -> Scope {
  Scope { line: @line, quotation: @quotation, is_keep: @verdict is :keep }
}

// Each case has the answer's number.
pub type BadAnswer = not_understood(Int) | no_entry(Int)

pub BadAnswer is Shown {
  fn text(self) -> Text {
    match self {
      :not_understood(number) => "answer {number} isn't understood"
      :no_entry(number) => "answer {number} names no entry"
    }
  }
}

pub type Answers { pub readonly sent: List<Answer> = [], latest: Map<Scope, Size> = Map() }
  claim every at in 0..@sent.size { @sent[at].number == at + 1 }
  // The index leads to the last answer of each scope.
  claim every scope, at in @latest { at < @sent.size and @sent[at].scope() == scope }
  claim every at in 0..@sent.size { @latest.get(@sent[at].scope()) is some(last) and at <= last }

pub fn Answers.new() -> Answers { Answers {} }

pub spec fn Answers.name_entry(self, entry: Int) -> Bool {
  any answer in @sent { answer.verdict is :entry(choice) and choice.entry == entry }
}

// Takes what follows the word ANSWER, for a list of `entry_count` entries.
pub fn Answers.add(edit self, text: Str, entry_count: Size) {
  claim @sent.starts_with(old @sent)
  claim if succeeds { @sent.size == old @sent.size + 1 }

  if @sent.size >= max_answers { fail OverQuota.answers }
  number = @sent.size + 1
  answer = parse(text, number) else fail BadAnswer.not_understood(number)
  if answer.verdict is :entry(choice) and choice.entry >= entry_count {
    fail BadAnswer.no_entry(number)
  }

  @latest[answer.scope()] = @sent.size
  @sent.push(answer)
}

// Returns the answer that settles a query.
pub fn Answers.find(self, question: Question) -> Answer? {
  claim never panics
  claim if result is none {
    every answer in @sent { not answer.covers(question) }
  }

  claim if result is some(chosen) { @sent.has(chosen) and chosen.covers(question) }

  // It has the highest rank, and is the last that was sent of that rank.
  claim if result is some(chosen) {
    every other in @sent {
      not other.covers(question)
        or other.rank(question) < chosen.rank(question)
        or (other.rank(question) == chosen.rank(question) and other.number <= chosen.number)
    }
  }

  Question { line, subject, quotation, without_pages } = question
  at = @last_for(subject, line, quotation)
    else @last_for(subject, line, without_pages)
    else @last_for(subject, none, quotation)
    else @last_for(subject, none, without_pages)
  @sent[try at]
}

// Returns the position of the last answer that has this line and quotation, and suits the subject.
fn Answers.last_for(self, subject: Subject, line: Int?, quotation: Str) -> Size? {
  may_take_entry = match subject {
    :citation => true
    :lone_date => line is not none
    :own_numbers => false
  }

  keep = @latest.get(Scope { line, quotation, is_keep: true })
  if not may_take_entry { return keep }
  entry = @latest.get(Scope { line, quotation, is_keep: false }) else return keep
  max(entry, keep else entry)
}

fn parse(text: Str, number: Int) -> Answer? {
  shown = tokens.visible(text)
  (heading, rest) = shown.cut(':')
  quotation = unicode.trim(try rest)
  if quotation.is_empty() { return none }

  words = heading.split(' ').list()
  line: Int? = if words is ["line", digits, ..] { try parse_count(digits) } else { none }
  verdict: Verdict = match words {
    ["keep"] | ["line", _, "keep"] => :keep
    ["entry", written] | ["line", _, "entry", written] =>
      :entry(Choice { entry: (try parse_count(written)) - 1, written })
    else => return none
  }

  Answer { number, line, verdict, quotation }
}

// Reads one to nine digits that are above zero.
fn parse_count(digits: Str) -> Int? {
  count = try digits.to_u64()
  if digits.size <= 9 and count > 0 { Int(count) } else { none }
}
