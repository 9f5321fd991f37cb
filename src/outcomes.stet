// What has to become of a citation once it has been read. These are the terms of Paper's claims.
part proofs/outcomes

import ./answers { Answer, Answers, Question }
import ./byline
import ./catalog { Catalog, Work }
import ./citations { Citation, Mention }
import ./dates { Date }
import ./groups { Groups }
import ./marker { Numbered }
import ./names { Authors }
import ./own_numbers
import ./paper { Doubt, Precedent, Query }
import ./remarks
import ./rewrite { Replacement, is_kept, untouched_is_kept }
import ./tokens { Token }

pub spec fn fits_only(catalog: Catalog, authors: Authors, date: Date, work: Work) -> Bool {
  (any entry in catalog.entries { entry.fits(authors, date) }) and every entry in catalog.entries {
    if entry.fits(authors, date) { entry.work == work }
  }
}

spec fn fits_work(catalog: Catalog, authors: Authors, date: Date, work: Work) -> Bool {
  any entry in catalog.entries { entry.work == work and entry.fits(authors, date) }
}

// An ambiguous citation's query lists just the works that it fits, each once.
pub spec fn explains(catalog: Catalog, authors: Authors, date: Date, doubt: Doubt) -> Bool {
  match doubt {
    :numbered => false
    :authorless => authors.names.is_empty()
    :missing => not authors.names.is_empty()
      and every entry in catalog.entries { not entry.fits(authors, date) }
    :ambiguous(works) => works.size >= 2
      and (every work in works { fits_work(catalog, authors, date, work) })
      and (every entry in catalog.entries {
        not entry.fits(authors, date) or works.has(entry.work)
      })
      and every i in 0..works.size {
        every j in 0..i { works[i] != works[j] }
      }
  }
}

// A citation is refused if its numbers would replace what may be just the end of a name.
pub spec fn is_half_name(catalog: Catalog, citation: Citation) -> Bool {
  opaque
  citation.stray_start < citation.start
    and not citation.are_authors_prose()
    and every mention in citation.mentions {
      mention.cue is :date(date)
        and any work: Work { fits_only(catalog, citation.authors, date, work) }
    }
}

pub spec fn quote_start_of(catalog: Catalog, citation: Citation) -> Int {
  if is_half_name(catalog, citation) { citation.stray_start } else { citation.start }
}

// A passage's citations, and what the last one before the passage left for an "ibid.".
pub data Trail { opening: Precedent, found: List<Citation> }

// A passage, with the list that it cites and the answers to its queries.
pub data Context {
  catalog: Catalog,
  answers: Answers,
  passage: Str,
  words: [Token],
  lines_before: Int,
  trail: Trail,
}

// Returns what a mention leaves for an "ibid.", given what the one `before` it left. Only an
// "ibid." takes anything over.
pub spec fn Context.passed_on(
  self,
  before: Precedent,
  citation: Citation,
  mention: Mention,
) -> Precedent {
  taken = if mention.cue is :ibid {
    before
  } else {
    Precedent { works: @works_fitted(citation, mention) }
  }

  answer: Answer? = if taken.works.size != 1 and @own_answer(citation, mention) is some(own) {
    if own.verdict is :keep { none } else { Answer { ..own, line: none, quotation: "ibid." } }
  } else {
    taken.answer
  }

  cited: Work? = if taken.works.size == 1 { taken.works[0] } else { chosen_work(@catalog, answer) }
  pages = if mention.pages is some(own) and own.text(@passage, @words) returns _ {
    own.text(@passage, @words)
  } else if cited is not none and cited == taken.cited and not @has_remark(citation) {
    taken.pages
  } else {
    ""
  }

  Precedent { works: taken.works, answer, cited, pages }
}

// A group's works are only tested, so the claims take them from the code. A spec function can't
// call a method that edits its value.
fn pass_on_copy(
  take groups: Groups,
  catalog: Catalog,
  at: Int,
  citation: Citation,
  last_works: [Work],
) -> (Groups, List<Work>) {
  claim result.1.is_empty() or (old groups).has_end_at(at)

  works = groups.pass(catalog, at, citation, last_works)
  (groups, works)
}

// Returns what the citation at position `at` leaves for an "ibid.", given what its `last` mention
// left, and the groups after it. A group that fits several works leaves those, and no answer.
spec fn Context.widened(
  self,
  before: Groups,
  at: Int,
  citation: Citation,
  last: Precedent,
) -> (Precedent, Groups) {
  if not (pass_on_copy(before, @catalog, at, citation, last.works) returns _) {
    return (last, before)
  }

  (after, works) = pass_on_copy(before, @catalog, at, citation, last.works)
  (if works.size > 1 { Precedent { ..last, works, answer: none } } else { last }, after)
}

spec fn Context.works_fitted(self, citation: Citation, mention: Mention) -> List<Work> {
  :date(date) = mention.cue else return []
  if is_half_name(@catalog, citation) { return [] }
  if not (@catalog.find(citation.authors, date) returns _) { return [] }
  @catalog.find(citation.authors, date)
}

spec fn Context.opening_groups(self) -> Groups {
  if Groups(@words, @trail.found) returns _ { Groups(@words, @trail.found) } else { Groups([], []) }
}

// Returns what's left for an "ibid." after the first `count` citations of the passage, and the
// groups at that point.
spec fn Context.state_after(self, count: Int) -> (Precedent, Groups) {
  decreases count

  opening = (@trail.opening, @opening_groups())
  if not 0 < count <= @trail.found.size { return opening }
  last = @trail.found[count - 1]
  mention = last.mentions.last() else return opening
  (precedent, groups) = @state_after(count - 1)
  @widened(groups, count - 1, last, @passed_on(precedent, last, mention))
}

pub spec fn Context.precedent_after(self, count: Int) -> Precedent { @state_after(count).0 }

pub spec fn Context.groups_after(self, count: Int) -> Groups { @state_after(count).1 }

pub spec fn Context.position_of(self, citation: Citation) -> Int {
  @trail.found.find_where(other => other.start == citation.start) else 0
}

pub spec fn Context.precedent_of(self, citation: Citation) -> Precedent {
  opaque
  @precedent_after(@position_of(citation))
}

// Returns whether the citation was read as an "ibid." whose remark may name other pages.
pub spec fn Context.has_remark(self, citation: Citation) -> Bool {
  opaque
  remarks.ibids_with_remarks(@words, @trail.found) returns _
    and remarks.ibids_with_remarks(@words, @trail.found).get(@position_of(citation)) == true
}

pub spec fn Context.is_queried(self, citation: Citation, mention: Mention) -> Bool {
  match mention.cue {
    :ibid => @precedent_of(citation).works.size != 1
    :figure(_) => true
    :date(date) => is_half_name(@catalog, citation)
      or every work: Work { not fits_only(@catalog, citation.authors, date, work) }
  }
}

pub spec fn Context.question_about(self, citation: Citation, mention: Mention) -> Question? {
  start = quote_start_of(@catalog, citation)
  if not (paper.question_about(
    @passage, @words, @lines_before, start, citation, mention,
  ) returns _) {
    return none
  }

  paper.question_about(@passage, @words, @lines_before, start, citation, mention)
}

pub spec fn Context.own_answer(self, citation: Citation, mention: Mention) -> Answer? {
  opaque
  @answers.find(try @question_about(citation, mention))
}

// An "ibid." that no answer covers has any entry that the citation before it was given.
pub spec fn Context.answer_to(self, citation: Citation, mention: Mention) -> Answer? {
  opaque
  own = @own_answer(citation, mention)
  if own is none and mention.cue is :ibid { @precedent_of(citation).answer } else { own }
}

// A merged entry stands for the work that it joined.
pub spec fn chosen_work(catalog: Catalog, answer: Answer?) -> Work? {
  :entry(choice) = (try answer).verdict else return none
  catalog.entries.get(choice.entry)?.work
}

// No answer changes the work of a mention that isn't queried.
pub spec fn Context.cites(self, citation: Citation, mention: Mention, work: Work) -> Bool {
  if @is_queried(citation, mention) {
    chosen_work(@catalog, @answer_to(citation, mention)) == work
  } else if mention.cue is :date(date) {
    fits_only(@catalog, citation.authors, date, work)
  } else {
    @precedent_of(citation).works.first() == work
  }
}

pub spec fn Context.lacks_number(self, citation: Citation, mention: Mention) -> Bool {
  @is_queried(citation, mention) and chosen_work(@catalog, @answer_to(citation, mention)) is none
}

// Returns the one work that a mention cites, as a list, which is empty if it gets no number.
pub spec fn Context.work_of(self, citation: Citation, mention: Mention) -> List<Work> {
  work = if @is_queried(citation, mention) {
    chosen_work(@catalog, @answer_to(citation, mention))
  } else if mention.cue is :date(date) {
    @catalog.entries.first_where(listed => listed.fits(citation.authors, date))?.work
  } else {
    @precedent_of(citation).works.first()
  }

  if work is some(cited) { [cited] } else { [] }
}

pub spec fn Context.works_of(self, citation: Citation, mentions: [Mention]) -> List<Work> {
  mentions.flat_map(mention => @work_of(citation, mention))
}

// Returns the works that are mentioned, in the order of the text.
pub spec fn Context.works_in(self, found: [Citation]) -> List<Work> {
  found.flat_map(citation => @works_of(citation, citation.mentions))
}

// Returns `order` with each work added at its first mention.
pub spec fn order_after(order: [Work], mentioned: [Work]) -> List<Work> {
  work = mentioned.last() else return order
  earlier = order_after(order, mentioned[..mentioned.size - 1])
  if earlier.has(work) { earlier } else { earlier + [work] }
}

// What a query is about. A pair of the manuscript's own brackets goes by the token where it opens.
pub spec type Queried = date(Citation, Mention) | pair(Int)

pub spec fn Context.queried_of(self, citation: Citation, mentions: [Mention]) -> List<Queried> {
  mentions
    .filter(mention => @is_queried(citation, mention))
    .map(mention => Queried.date(citation, mention))
}

pub spec fn Context.pairs_between(self, from: Int, to: Int) -> List<Queried> {
  decreases to - from

  if to <= from { return [] }
  earlier = @pairs_between(from, to - 1)
  opens_pair = any end: Int { own_numbers.is_pair(@words, to - 1, end) }
  if opens_pair { earlier + [Queried.pair(to - 1)] } else { earlier }
}

// Returns the queried dates of `found` and the pairs before the token `end`, in the text's order.
pub spec fn Context.queried_before(self, found: [Citation], end: Int) -> List<Queried> {
  last = found.last() else return @pairs_between(0, end)
  @queried_before(found[..found.size - 1], last.start)
    + @queried_of(last, last.mentions)
    + @pairs_between(last.start, end)
}

// Each has one query, with its line, its quotation, the right doubt and any answer.
// Only that answer depends on what the office sent.
pub spec fn Context.are_queries(self, queried: [Queried], queries: [Query]) -> Bool {
  queries.size == queried.size and every at, query in queries {
    match queried[at] {
      :date(citation, mention) => @is_date_query(citation, mention, query)
      :pair(start) => @is_pair_query(start, query)
    }
  }
}

spec fn Context.is_date_query(self, citation: Citation, mention: Mention, query: Query) -> Bool {
  has_right_doubt = match mention.cue {
    _ if is_half_name(@catalog, citation) => query.doubt is :missing
    :ibid => {
      works = @precedent_of(citation).works
      if works.is_empty() { query.doubt is :missing } else { query.doubt == :ambiguous(works) }
    }
    :figure(_) if not citation.authors.names.is_empty() => query.doubt is :missing
    :figure(date) | :date(date) => explains(@catalog, citation.authors, date, query.doubt)
  }

  has_right_doubt
    and @words.get(quote_start_of(@catalog, citation)) is some(first)
    and query.line == @lines_before + first.line
    and @question_about(citation, mention)?.quotation == query.citation
    and query.answer == @answer_to(citation, mention)
}

spec fn Context.is_pair_query(self, start: Int, query: Query) -> Bool {
  question = Question {
    line: query.line,
    subject: :own_numbers,
    quotation: query.citation,
    without_pages: query.citation,
  }

  query.doubt is :numbered and query.answer == @answers.find(question) and any end: Int {
    own_numbers.is_pair(@words, start, end)
      and query.line == @lines_before + @words[start].line
      and tokens.source(@passage, @words[start..end]) returns _
      and query.citation == tokens.source(@passage, @words[start..end])
  }
}

pub spec fn Context.adds_queries(
  self,
  queried: [Queried],
  before: [Query],
  after: [Query],
) -> Bool {
  after.starts_with(before) and @are_queries(queried, after[before.size..])
}

// Returns whether `cited` has the number of the mention's work in `order`, and the mention's pages.
// An "ibid." that has none repeats those before it, unless they're another work's or its remark may
// name others.
pub spec fn Context.stands_for(
  self,
  order: [Work],
  citation: Citation,
  mention: Mention,
  cited: Numbered,
) -> Bool {
  1 <= cited.number <= order.size
    and @cites(citation, mention, order[cited.number - 1])
    and if mention.pages is some(pages) {
      pages.text(@passage, @words) returns _ and cited.pages == pages.text(@passage, @words)
    } else {
      before = @precedent_of(citation)
      repeats = mention.cue is :ibid
        and not @has_remark(citation)
        and before.cited == order[cited.number - 1]
      cited.pages == if repeats { before.pages } else { "" }
    }
}

// Authors in parentheses may go only if all of their dates get numbers, and no word before them
// may be part of their name.
pub spec fn Context.may_lose_authors(self, citation: Citation) -> Bool {
  has_query = any mention in citation.mentions { @is_queried(citation, mention) }
  start = quote_start_of(@catalog, citation)
  are_whole = if has_query {
    not citation.authors.names.is_empty()
      and byline.follows_word(@words, start) returns _
      and not byline.follows_word(@words, start)
  } else {
    citation.stray_start == citation.start
  }

  citation.style is :parenthetical
    and are_whole
    and every mention in citation.mentions { not @lacks_number(citation, mention) }
}

// Authors go with their first date.
spec fn Context.takes_place_of(
  self,
  citation: Citation,
  mention: Mention,
  made: Replacement,
) -> Bool {
  takes_authors = @may_lose_authors(citation)
    and citation.mentions.first()?.start == mention.start
    and made.start == quote_start_of(@catalog, citation)
  made.end == mention.end and (made.start == mention.start or takes_authors)
}

pub spec fn Context.replaces(
  self,
  order: [Work],
  citation: Citation,
  mention: Mention,
  made: Replacement,
) -> Bool {
  not @lacks_number(citation, mention)
    and @takes_place_of(citation, mention, made)
    and made.works.size == 1
    and @stands_for(order, citation, mention, made.works[0])
}

// Each mention that cites a work has a replacement, and there are no others.
pub spec fn Context.are_replacements(
  self,
  order: [Work],
  found: [Citation],
  replacements: [Replacement],
) -> Bool {
  has_all = every citation in found {
    every mention in citation.mentions {
      @lacks_number(citation, mention)
        or any made in replacements { @replaces(order, citation, mention, made) }
    }
  }

  has_all and every made in replacements {
    any citation in found {
      any mention in citation.mentions { @replaces(order, citation, mention, made) }
    }
  }
}

// Returns whether `output` is the passage with just those replacements made.
pub spec fn Context.is_converted(self, order: [Work], found: [Citation], output: [u8]) -> Bool {
  any replacements: List<Replacement> {
    @are_replacements(order, found, replacements)
      and rewrite.is_rewritten(output, @passage, @words, replacements)
  }
}

// Each mention that cites a work has its number and its pages in a pair of brackets.
pub spec fn Context.has_every_number(self, order: [Work], found: [Citation], output: [u8]) -> Bool {
  every citation in found {
    every mention in citation.mentions {
      @lacks_number(citation, mention) or any cited: Numbered {
        @stands_for(order, citation, mention, cited) and rewrite.is_cited(output, cited)
      }
    }
  }
}

// A date that gets no number stays as written, with its pages and its authors.
pub spec fn Context.is_left_as_written(self, citation: Citation, output: [u8]) -> Bool {
  keeps_parts = every mention in citation.mentions {
    not @lacks_number(citation, mention)
      or (is_kept(output, @passage, @words, mention.start, mention.end)
        and is_kept(output, @passage, @words, citation.start, citation.authors_end))
  }

  has_number = any mention in citation.mentions { not @lacks_number(citation, mention) }
  keeps_parts and (has_number or is_kept(output, @passage, @words, citation.start, citation.end()))
}
