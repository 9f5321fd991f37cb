// One paper on its way through the server: references, answers and text go in, and a report comes
// out.
import ./answers { Answer, Answers, Question }
import ./byline
import ./catalog { Catalog, Work }
import ./citations { Citation, Mention }
import ./groups { Groups }
import ./marker { Numbered }
import ./numbering { Numbering }
import ./outcomes { Context, Trail, chosen_work, order_after }
import ./own_numbers
import ./passages { Gatherer }
import ./quotas { OverQuota, max_queries, max_quoted_size, max_repeated_size }
import ./remarks
import ./rewrite { Replacement }
import ./roster { Roster }
import ./tokens { Token, key_at }
import ./fitting { works_for, would_split_name }

// Why a citation was queried.
pub type Doubt = missing | authorless | ambiguous(List<Work>) | numbered

pub data Query { line: Int, citation: Text, doubt: Doubt, answer: Answer? = none }

// Why an entry isn't in the numbered list.
pub type Omission = merged(into: Work) | uncited | unreadable

pub data OmittedEntry { entry: Size, text: Text, reason: Omission }

pub data Report {
  references: List<Text>,  // in the order of their numbers
  queries: List<Query>,
  omitted: List<OmittedEntry>,
  unused: List<Answer>,
}

// What became of a mention, which an "ibid." after it takes over.
pub data Precedent {
  works: List<Work> = [],  // that it fits, which are none if it's refused
  answer: Answer? = none,  // that gave it an entry
  cited: Work? = none,     // the work whose number it got, which may be an answer's
  pages: Text = "",        // of that work
}

pub type Paper {
  catalog: Catalog,
  answers: Answers,
  roster: Roster,
  numbering: Numbering,
  gatherer: Gatherer,
  previous: Precedent = Precedent {},
  queries: List<Query> = [],
  quoted_size: Int = 0,
  repeated_size: Int = 0,
  lines_done: Int = 0,
}
  claim every method {
    identical(@catalog, old @catalog) and identical(@answers, old @answers)
  }
  // A duplicate never has a number of its own, and nor has an unreadable entry that no answer
  // names.
  claim every work in @numbering.order {
    @catalog.entries.get(work.entry) is some(entry)
      and entry.work == work
      and (entry.reference is not none or @answers.name_entry(work.entry))
  }
  // Any work that an "ibid." could take over already has its number.
  claim @previous.works.size != 1 or @numbering.order.has(@previous.works[0])
  claim if @previous.answer is some(answer) {
    @previous.works.size != 1
      and answer.line is none
      and answer.quotation == "ibid."
      and chosen_work(@catalog, answer) is some(work)
      and @numbering.order.has(work)
  }

pub fn Paper.new(take catalog: Catalog, take given: Answers = Answers()) -> Paper {
  claim result.numbering.order.is_empty()
  claim identical(result.catalog, catalog) and identical(result.answers, given)
  claim result.queries.is_empty() and result.lines_done == 0 and result.gatherer.held == ""
  claim result.previous == Precedent { works: [], answer: none, cited: none, pages: "" }

  Paper {
    roster: Roster(catalog.entries),
    catalog,
    answers: given,
    numbering: Numbering(),
    gatherer: Gatherer(),
  }
}

// Takes the next line, and returns the converted lines that are now ready, each with its newline.
pub fn Paper.add_line(edit self, line: Str) -> Text {
  // No text changes a number that has been given out.
  claim @numbering.order.starts_with(old @numbering.order)

  // What's returned is the conversion of all the text that's no longer held back.
  claim if succeeds {
    any passage: Text {
      passage + @gatherer.held == old @gatherer.held + line + "\n"
        and @has_converted(old self, passage, result)
    }
  }

  @convert(@gatherer.add(line, @roster))
}

// Returns the converted lines that were still held back.
pub fn Paper.end_text(edit self) -> Text {
  claim @numbering.order.starts_with(old @numbering.order)
  claim if succeeds {
    @gatherer.held == "" and @has_converted(old self, old @gatherer.held, result)
  }

  @convert(@gatherer.finish())
}

spec fn Paper.context(self, passage: Str, words: [Token], trail: Trail) -> Context {
  Context { catalog: @catalog, answers: @answers, passage, words, lines_before: @lines_done, trail }
}

// Returns whether a paper that `was` in one state has numbered, queried and rewritten a passage.
spec fn Paper.has_converted(self, was: Paper, passage: Str, output: [u8]) -> Bool {
  if not (tokens.split(passage) returns _) { return false }
  words = tokens.split(passage)
  if not (citations.find(words, @roster) returns _) { return false }
  found = citations.find(words, @roster)
  context = was.context(passage, words, Trail { opening: was.previous, found })
  @numbering.order == order_after(was.numbering.order, context.works_in(found))
    and context.adds_queries(context.queried_before(found, words.size), was.queries, @queries)
    and @previous == context.precedent_after(found.size)
    and @lines_done == was.lines_done + passage.count("\n")
    and context.is_converted(@numbering.order, found, output)
}

fn Paper.convert(edit self, passage: Str) -> Text {
  claim @numbering.order.starts_with(old @numbering.order)
  claim if succeeds { @has_converted(old self, passage, result) }

  // No number or page is lost on its way to the text.
  spec as_read = citations.find(tokens.split(passage), old @roster)
  spec context = (old self).context(passage, tokens.split(passage), Trail {
    opening: old @previous,
    found: as_read,
  })

  claim if succeeds { context.has_every_number(@numbering.order, as_read, result) }

  // No neighbor's number takes any part of a citation that gets none.
  claim if succeeds {
    every citation in as_read { context.is_left_as_written(citation, result) }
  }

  words = tokens.split(passage)
  found = citations.find(words, @roster)
  trail: ProofOnly<Trail> = proof_only(Trail { opening: @previous, found })
  remarked = remarks.ibids_with_remarks(words, found)
  var replacements = List<Replacement>(), groups = Groups(words, found), searched = 0
  for at, citation in found {
    // The citations so far have their numbers, their queries and their replacements.
    invariant @numbering.order == order_after(old @numbering.order, context.works_in(found[..at]))
    invariant context.are_replacements(@numbering.order, found[..at], replacements)
    invariant every made in replacements { at > 0 and made.end <= found[at - 1].end() }
    invariant @previous == context.precedent_after(at) and groups == context.groups_after(at)

    // The manuscript's own numbers are queried among them, as far as the last one's start.
    invariant searched == if at == 0 { 0 } else { found[at - 1].start }
    invariant context.adds_queries(
      context.queried_before(found[..at], searched),
      old @queries,
      @queries,
    )

    spec earlier = @queries
    @query_own_numbers(passage, words, trail, searched, citation.start)
    proof context.pairs_add_up(found[..at], citation.start, old @queries, earlier, @queries)
    searched = citation.start

    prove context.position_of(citation) == at
    prove context.precedent_of(citation) == context.precedent_after(at)
    has_remark = remarked.get(at) == true
    replacements.append(@convert_citation(passage, words, trail, citation, has_remark))
    spec added = context.works_of(citation, citation.mentions)
    proof outcomes.order_adds_up(old @numbering.order, context.works_in(found[..at]), added)

    // After a group of several works, an "ibid." fits them all, and takes over no answer.
    works = groups.pass(@catalog, at, citation, @previous.works)
    if works.size > 1 {
      @previous.works = works
      @previous.answer = none
    }
  }

  spec with_dates = @queries
  @query_own_numbers(passage, words, trail, searched, words.size)
  proof context.pairs_add_up(found, words.size, old @queries, with_dates, @queries)

  @lines_done += passage.count("\n")
  output = rewrite.apply(passage, words, replacements)
  proof rewrite.replaced_is_cited(output, passage, words, replacements)
  prove every at in 0..found.size { context.is_left_as_written(found[at], output) } by {
    context.queried_is_kept(@numbering.order, found, replacements, output, at)
  }

  output
}

// Queries each of the manuscript's own pairs of brackets that opens from `from` up to `to`.
fn Paper.query_own_numbers(
  edit self,
  passage: Str,
  words: [Token],
  trail: ProofOnly<Trail>,
  from: Int,
  to: Int,
) {
  spec context = (old self).context(passage, words, trail)
  claim if succeeds {
    context.adds_queries(context.pairs_between(from, to), old @queries, @queries)
  }

  for start in from..to {
    end = own_numbers.pair_end(words, start) else continue
    line = @lines_done + words[start].line
    quotation = tokens.source(passage, words[start..end])
    question = Question { line, subject: :own_numbers, quotation, without_pages: quotation }
    @add_query(question, :numbered, @answers.find(question))
  }
}

// Numbers or queries each of a citation's dates.
fn Paper.convert_citation(
  edit self,
  passage: Str,
  words: [Token],
  trail: ProofOnly<Trail>,
  citation: Citation,
  has_remark: Bool,
) -> List<Replacement> {
  proved require citation.is_in_order()
  proved require has_remark == @context(passage, words, trail).has_remark(citation)
  proved require @previous == @context(passage, words, trail).precedent_of(citation)
  spec context = (old self).context(passage, words, trail)
  claim if succeeds {
    @numbering.order
        == order_after(old @numbering.order, context.works_of(citation, citation.mentions))
      and context.adds_queries(
        context.queried_of(citation, citation.mentions),
        old @queries,
        @queries,
      )
      and context.are_replacements(@numbering.order, [citation], result)
      and rewrite.are_in_order(result)
      and every made in result {
        citation.stray_start <= made.start and made.end <= citation.end()
      }
  }

  claim @numbering.order.starts_with(old @numbering.order)
  claim if succeeds {
    result.size == citation.mentions.count(mention => not context.lacks_number(citation, mention))
  }

  spec last = citation.mentions[citation.mentions.size - 1]
  claim if succeeds {
    @previous == context.passed_on(old @previous, citation, last)
  }

  is_refused = would_split_name(@catalog, citation)
  earlier_queries = @queries.size
  var replacements = List<Replacement>()
  for at, mention in citation.mentions {
    spec done = citation.mentions[..at]
    spec order = @numbering.order

    invariant order == order_after(old @numbering.order, context.works_of(citation, done))
    invariant context.adds_queries(context.queried_of(citation, done), old @queries, @queries)
    invariant every seen in done {
      context.lacks_number(citation, seen)
        or any made in replacements { context.replaces(order, citation, seen, made) }
    }

    invariant every made in replacements {
      any seen in citation.mentions { context.replaces(order, citation, seen, made) }
    }

    invariant (@queries.size > earlier_queries)
      == any seen in done { context.is_queried(citation, seen) }
    invariant replacements.size == done.count(seen => not context.lacks_number(citation, seen))
    invariant if replacements.size == at {
      (at == 0 or replacements[0].end == citation.mentions[0].end)
        and every seen in done { not context.lacks_number(citation, seen) }
    }

    invariant rewrite.are_in_order(replacements)
    invariant every made in replacements {
      at > 0 and citation.stray_start <= made.start and made.end <= citation.mentions[at - 1].end
    }

    invariant @previous
      == if at == 0 {
        old @previous
      } else {
        context.passed_on(old @previous, citation, citation.mentions[at - 1])
      }

    numbered = @convert_mention(passage, words, trail, citation, mention, is_refused, has_remark)
      else continue
    replacements.push(Replacement {
      start: mention.start,
      end: mention.end,
      works: [numbered],
      is_narrative: citation.style is :narrative,
      is_bracketed: citation.is_bracketed,
      ends_with_pages: mention.pages is not none,
    })
  }

  // The authors stay while any of their dates does.
  has_query = @queries.size > earlier_queries
  start = quote_start(citation, is_refused)
  if replacements.size == citation.mentions.size
      and not citation.are_authors_prose()
      and (not has_query or are_whole_names(words, citation, start)) {
    prove context.may_lose_authors(citation)
    spec dated = replacements
    replacements[0].start = start
    prove every seen in citation.mentions {
      every at in 0..dated.size {
        not context.replaces(@numbering.order, citation, seen, dated[at])
          or context.replaces(@numbering.order, citation, seen, replacements[at])
      }
    }
  }

  replacements
}

// Returns any number that the mention gets, with its pages, and makes it the `previous` one.
fn Paper.convert_mention(
  edit self,
  passage: Str,
  words: [Token],
  trail: ProofOnly<Trail>,
  citation: Citation,
  mention: Mention,
  is_refused: Bool,
  has_remark: Bool,
) -> Numbered? {
  proved require citation.is_in_order(), citation.mentions.has(mention)
  proved require is_refused == outcomes.is_half_name(@catalog, citation)
  proved require has_remark == @context(passage, words, trail).has_remark(citation)
  proved require mention.cue is not :ibid
    or @previous == @context(passage, words, trail).precedent_of(citation)
  spec context = (old self).context(passage, words, trail)
  claim @numbering.order.starts_with(old @numbering.order)
  claim if succeeds {
    @numbering.order == order_after(old @numbering.order, context.work_of(citation, mention))
      and context.adds_queries(context.queried_of(citation, [mention]), old @queries, @queries)
      and (result is none) == context.lacks_number(citation, mention)
  }

  claim if succeeds and result is some(numbered) {
    context.stands_for(@numbering.order, citation, mention, numbered)
  }

  claim if succeeds {
    @previous == context.passed_on(old @previous, citation, mention)
  }

  // Unless an answer covers it, an "ibid." changes no number, and adds no work to the list.
  claim if succeeds and mention.cue is :ibid and context.own_answer(citation, mention) is none {
    @numbering.order == old @numbering.order
  }

  // No number is skipped.
  claim if succeeds and result is some(Numbered { number, .. }) {
    number <= old @numbering.order.size + 1
      and @numbering.order.size == max(old @numbering.order.size, number)
  }

  works = @works_fitted(citation, mention, is_refused)
  prove context.is_queried(citation, mention) == (works.size != 1)
  var answer: Answer? = none
  if works.size != 1 {
    start = quote_start(citation, is_refused)
    question = question_about(passage, words, @lines_done, start, citation, mention)
    answer = @query_mention(question, mention, works)
    prove context.question_about(citation, mention) == question
    prove answer == context.answer_to(citation, mention)
    prove context.adds_queries([:date(citation, mention)], old @queries, @queries)
  }

  cited: Work? = if works is [only] { only } else { work_named_by(@catalog, answer) }
  pages = if mention.pages is some(own) {
    own.text(passage, words)
  } else if mention.cue is :ibid and not has_remark {
    @repeat_pages(cited)
  } else {
    ""
  }

  @previous = Precedent { works, answer: answer?.for_ibid(), cited, pages }
  Numbered { number: @numbering.mention(try cited), pages }
}

// A mention is queried unless it fits one work. Answers play no part in that, or one of them could
// raise a new query or hide an old one.
fn Paper.works_fitted(self, citation: Citation, mention: Mention, is_refused: Bool) -> List<Work> {
  if mention.cue is :ibid { return @previous.works }
  if is_refused { [] } else { works_for(@catalog, citation, mention) }
}

// Returns any answer that settles the query.
fn Paper.query_mention(edit self, question: Question, mention: Mention, works: [Work]) -> Answer? {
  own = @answers.find(question)
  answer = if own is none and mention.cue is :ibid { @previous.answer } else { own }
  @add_query(question, doubt_about(question, works), answer)
  answer
}

fn work_named_by(catalog: Catalog, answer: Answer?) -> Work? {
  :entry(choice) = (try answer).verdict else return none
  catalog.entries[choice.entry].work
}

// Returns the previous pages if they're of the `cited` work, and counts them toward their quota.
fn Paper.repeat_pages(edit self, cited: Work?) -> Text {
  if cited is none or cited != @previous.cited { return "" }
  @repeated_size += @previous.pages.size
  if @repeated_size > max_repeated_size { fail OverQuota.repeats }
  @previous.pages
}

fn doubt_about(question: Question, fitted: [Work]) -> Doubt {
  if not fitted.is_empty() {
    :ambiguous(fitted)
  } else if question.subject is :lone_date {
    :authorless
  } else {
    :missing
  }
}

// A refused citation is quoted with the words before its name.
fn quote_start(citation: Citation, is_refused: Bool) -> Int {
  if is_refused { citation.stray_start } else { citation.start }
}

// Returns whether a query that quotes from `start` on has names, and no word runs on into them.
fn are_whole_names(words: [Token], citation: Citation, start: Int) -> Bool {
  not citation.authors.names.is_empty() and not byline.follows_word(words, start)
}

// Quotes one date of a citation, with the names from the token `start` on.
pub fn question_about(
  passage: Str,
  words: [Token],
  lines_before: Int,
  start: Int,
  citation: Citation,
  mention: Mention,
) -> Question {
  authors = tokens.source(passage, words[start..citation.authors_end])
  without_pages = if authors.is_empty() { "{mention.cue}" } else { "{authors}, {mention.cue}" }
  pages = mention.pages?.text(passage, words) else ""
  is_lone_date = citation.authors.names.is_empty() and mention.cue is not :ibid
  Question {
    line: lines_before + words[start].line,
    subject: if is_lone_date { :lone_date } else { :citation },
    quotation: if pages.is_empty() { without_pages } else { "{without_pages}, {pages}" },
    without_pages,
  }
}

fn Paper.add_query(edit self, question: Question, take doubt: Doubt, take answer: Answer?) {
  @quoted_size += question.quotation.size
  if @queries.size >= max_queries or @quoted_size > max_quoted_size { fail OverQuota.queries }
  @queries.push(Query { line: question.line, citation: question.quotation, doubt, answer })
}

spec fn has_right_reason(catalog: Catalog, omitted: OmittedEntry) -> Bool {
  entry = catalog.entries.get(omitted.entry) else return false
  omitted.text == entry.text and match omitted.reason {
    :unreadable => entry.reference is none
    :merged(work) =>
      entry.reference is not none and work == entry.work and work.entry < omitted.entry
    :uncited => entry.reference is not none and entry.work.entry == omitted.entry
  }
}

pub fn Paper.report(self) -> Report {
  claim result.references.size == @numbering.order.size
  claim every i in 0..@numbering.order.size {
    @catalog.entries.get(@numbering.order[i].entry)?.text == result.references[i]
  }

  // No entry vanishes.
  claim every entry in 0..@catalog.entries.size {
    @numbering.order.has(Work { entry }) or any omitted in result.omitted { omitted.entry == entry }
  }

  // None that's in the list is reported, none is reported twice, and each has the right reason.
  claim every omitted in result.omitted {
    not @numbering.order.has(Work { entry: omitted.entry }) and has_right_reason(@catalog, omitted)
  }

  claim every i in 1..result.omitted.size { result.omitted[i - 1].entry < result.omitted[i].entry }
  claim result.queries == @queries

  // The unused answers are those that settled no query, in order.
  claim result.unused == @answers.sent.filter(answer => every query in @queries {
    query.answer?.number != answer.number
  })

  var omitted = List<OmittedEntry>()
  for at, entry in @catalog.entries {
    if @numbering.has(Work { entry: at }) { continue }
    reason: Omission = if entry.reference is none {
      :unreadable
    } else if entry.work.entry != at {
      :merged(entry.work)
    } else {
      :uncited
    }

    omitted.push(OmittedEntry { entry: at, text: entry.text, reason })
  }

  references = @numbering.order.map(work => @catalog.entries[work.entry].text)
  used = Set.of(@queries.filter_map(query => query.answer?.number))
  unused = @answers.sent.filter(answer => not used.has(answer.number))
  Report { references, queries: @queries, omitted, unused }
}
