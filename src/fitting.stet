// Which works a citation's dates fit.
import ./catalog { Catalog, Work }
import ./citations { Citation, Mention }
import ./outcomes

pub fn works_for(catalog: Catalog, citation: Citation, mention: Mention) -> List<Work> {
  if mention.cue is :date(date) { catalog.find(citation.authors, date) } else { [] }
}

// Returns whether numbers would replace the authors, and leave what may be the start of their name.
pub fn would_split_name(catalog: Catalog, citation: Citation) -> Bool {
  claim result == outcomes.is_half_name(catalog, citation)

  citation.stray_start < citation.start
    and not citation.are_authors_prose()
    and citation.mentions.all(mention => works_for(catalog, citation, mention).size == 1)
}
