part of outcomes

pub proof fn order_adds_up(order: [Work], first: [Work], then: [Work]) {
  claim order_after(order, first + then) == order_after(order_after(order, first), then)

  if then.size > 0 { order_adds_up(order, first, then[..then.size - 1]) }
}

pub proof fn Context.pairs_add_up(
  self,
  found: [Citation],
  end: Int,
  before: [Query],
  between: [Query],
  after: [Query],
) {
  spec from = found.last()?.start else 0

  require @adds_queries(@queried_before(found, from), before, between)
  require @adds_queries(@pairs_between(from, end), between, after)

  claim @adds_queries(@queried_before(found, end), before, after)
}

pub proof fn Context.queried_is_kept(
  self,
  order: [Work],
  found: [Citation],
  replacements: [Replacement],
  output: [u8],
  at: Int,
) {
  require tokens.are_in_text_order(@words), every word in @words { word.end <= @passage.size }
  require citations.are_in_order(found), 0 <= at < found.size, found[at].end() <= @words.size
  require @are_replacements(order, found, replacements)
  require rewrite.is_rewritten(output, @passage, @words, replacements)
  claim @is_left_as_written(found[at], output)

  spec citation = found[at]
  prove every other in found {
    other.is_in_order()
      and (identical(other, citation)
        or other.end() <= citation.stray_start
        or citation.end() <= other.stray_start)
  }

  prove every mention in citation.mentions {
    if @lacks_number(citation, mention) {
      is_kept(output, @passage, @words, mention.start, mention.end)
        and is_kept(output, @passage, @words, citation.start, citation.authors_end)
    }
  } by {
    untouched_is_kept(output, @passage, @words, replacements, mention.start, mention.end)
    untouched_is_kept(output, @passage, @words, replacements, citation.start, citation.authors_end)
  }

  if every mention in citation.mentions { @lacks_number(citation, mention) } {
    untouched_is_kept(output, @passage, @words, replacements, citation.start, citation.end())
  }
}

pub spec fn Context.left_by(self, citation: Citation, last: Mention) -> Precedent {
  at = @position_of(citation)
  @widened(@groups_after(at), at, citation, @passed_on(@precedent_of(citation), citation, last)).0
}

pub spec fn Context.ends_group(self, citation: Citation) -> Bool {
  at = @position_of(citation)
  @groups_after(at).has_end_at(at)
}

// An "ibid." that no answer covers cites just what the mention before it does, which may be in an
// `earlier` passage, unless that ends a group and leaves several works.
pub proof fn Context.ibid_cites_the_same(
  self,
  ibid: Citation,
  word: Mention,
  earlier: Context,
  citation: Citation,
  mention: Mention,
) {
  require word.cue is :ibid, @own_answer(ibid, word) is none, identical(@catalog, earlier.catalog)
  require @precedent_of(ibid) == earlier.left_by(citation, mention)
  require not earlier.ends_group(citation) or @precedent_of(ibid).works.size <= 1
  require if mention.cue is :date(date) { @catalog.find(citation.authors, date) returns _ }
  claim every work: Work {
    @cites(ibid, word, work) == earlier.cites(citation, mention, work)
  }

  if mention.cue is :date(date) {
    spec works = @catalog.find(citation.authors, date)
    prove if works.size >= 2 { works[0] != works[1] }
    prove every work: Work {
      fits_only(@catalog, citation.authors, date, work) == (works.size == 1 and works[0] == work)
    }
  }

  prove earlier.is_queried(citation, mention) == @is_queried(ibid, word)
}

// The work that's left for an "ibid." is the one whose number the mention got.
proof fn Context.leaves_its_work(self, citation: Citation, mention: Mention) {
  require if mention.cue is :date(date) { @catalog.find(citation.authors, date) returns _ }
  claim every work: Work {
    (@left_by(citation, mention).cited == work) == @cites(citation, mention, work)
  }

  if mention.cue is :date(date) {
    spec works = @catalog.find(citation.authors, date)
    prove if works.size >= 2 { works[0] != works[1] }
  }
}

// Whatever the answers, an "ibid." only repeats the pages of a mention of its own work. And even
// after a group, only an answer of its own can credit it to a work further back.
pub proof fn Context.ibid_takes_nothing_from_another_work(
  self,
  ibid: Citation,
  word: Mention,
  earlier: Context,
  citation: Citation,
  mention: Mention,
  order: [Work],
  cited: Numbered,
) {
  require word.cue is :ibid,
    @stands_for(order, ibid, word, cited),
    identical(@catalog, earlier.catalog)
  require @precedent_of(ibid) == earlier.left_by(citation, mention)
  require if mention.cue is :date(date) { @catalog.find(citation.authors, date) returns _ }
  claim if (word.pages is none and cited.pages != "") or @own_answer(ibid, word) is none {
    earlier.cites(citation, mention, order[cited.number - 1])
  }

  earlier.leaves_its_work(citation, mention)
}

// Whether an "ibid." is queried, and what it fits, depend on no answer.
pub proof fn Context.precedent_ignores_answers(self, other: Context, count: Int) {
  require identical(@catalog, other.catalog), identical(@trail.found, other.trail.found)
  require @trail.opening.works == other.trail.opening.works
  require identical(@words, other.words)
  claim @precedent_after(count).works == other.precedent_after(count).works
    and @groups_after(count) == other.groups_after(count)
  decreases count

  if count > 0 { @precedent_ignores_answers(other, count - 1) }
}
