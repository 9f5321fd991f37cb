// What has to become of a citation once it has been read. These are the terms of Paper's claims.
import ./catalog { Catalog, Work }
import ./citations { Citation, Mention }
import ./dates { Date }
import ./marker { Numbered }
import ./names { Authors }
import ./paper { Doubt, Query }
import ./rewrite { Replacement }
import ./tokens { Token }

pub spec fn fits_only(catalog: Catalog, authors: Authors, date: Date, work: Work) -> Bool {
  (any entry in catalog.entries { entry.fits(authors, date) }) and every entry in catalog.entries {
    if entry.fits(authors, date) { entry.work == work }
  }
}

spec fn fits_work(catalog: Catalog, authors: Authors, date: Date, work: Work) -> Bool {
  any entry in catalog.entries { entry.work == work and entry.fits(authors, date) }
}

// An ambiguous citation's query lists just the works that it fits, each once.
pub spec fn explains(catalog: Catalog, authors: Authors, date: Date, doubt: Doubt) -> Bool {
  match doubt {
    :authorless => authors.names.is_empty()
    :missing => not authors.names.is_empty()
      and every entry in catalog.entries { not entry.fits(authors, date) }
    :ambiguous(works) => works.size >= 2
      and (every work in works { fits_work(catalog, authors, date, work) })
      and (every entry in catalog.entries {
        not entry.fits(authors, date) or works.has(entry.work)
      })
      and every i in 0..works.size {
        every j in 0..i { works[i] != works[j] }
      }
  }
}

pub spec fn is_queried(catalog: Catalog, citation: Citation, mention: Mention) -> Bool {
  every work: Work { not fits_only(catalog, citation.authors, mention.date, work) }
}

// Returns whether `cited` has the number of the mention's work in `order`, and the mention's pages.
pub spec fn stands_for(
  catalog: Catalog,
  order: [Work],
  passage: Str,
  words: [Token],
  citation: Citation,
  mention: Mention,
  cited: Numbered,
) -> Bool {
  1 <= cited.number <= order.size
    and fits_only(catalog, citation.authors, mention.date, order[cited.number - 1])
    and if mention.pages is some(pages) {
      pages.text(passage, words) returns _ and cited.pages == pages.text(passage, words)
    } else {
      cited.pages == ""
    }
}

// The authors may go with their first date, but only if none of their dates is queried.
pub spec fn takes_place_of(
  catalog: Catalog,
  citation: Citation,
  mention: Mention,
  made: Replacement,
) -> Bool {
  may_take_authors = citation.mentions.first()?.start == mention.start
    and every other in citation.mentions { not is_queried(catalog, citation, other) }
  made.end == mention.end
    and (made.start == mention.start or (may_take_authors and made.start == citation.start))
}

pub spec fn replaces(
  catalog: Catalog,
  order: [Work],
  passage: Str,
  words: [Token],
  citation: Citation,
  mention: Mention,
  made: Replacement,
) -> Bool {
  takes_place_of(catalog, citation, mention, made)
    and made.works.size == 1
    and stands_for(catalog, order, passage, words, citation, mention, made.works[0])
}

// Each mention that isn't queried has a replacement, and there are no others.
pub spec fn are_replacements(
  catalog: Catalog,
  order: [Work],
  passage: Str,
  words: [Token],
  found: [Citation],
  replacements: [Replacement],
) -> Bool {
  has_all = every citation in found {
    every mention in citation.mentions {
      is_queried(catalog, citation, mention) or any made in replacements {
        replaces(catalog, order, passage, words, citation, mention, made)
      }
    }
  }

  has_all and every made in replacements {
    any citation in found {
      any mention in citation.mentions {
        replaces(catalog, order, passage, words, citation, mention, made)
      }
    }
  }
}

// Returns whether `output` is the passage with just those replacements made.
pub spec fn is_converted(
  catalog: Catalog,
  order: [Work],
  passage: Str,
  words: [Token],
  found: [Citation],
  output: [u8],
) -> Bool {
  any replacements: List<Replacement> {
    are_replacements(catalog, order, passage, words, found, replacements)
      and rewrite.is_rewritten(output, passage, words, replacements)
  }
}
