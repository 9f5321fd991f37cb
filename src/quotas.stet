// How much one connection may ask of the server. Sizes are in bytes.

pub const max_line_size = 64 << 10
pub const max_passage_size = 256 << 10
pub const max_paper_size = 8 << 20
pub const max_references = 10_000
pub const max_answers = 10_000
pub const max_names_size = 1 << 20  // of all the authors' names in the list, and a byte after each
pub const max_namesakes = 500  // references that share a first author and a year
pub const max_queries = 10_000  // about citations
pub const max_quoted_size = 4 << 20  // of the citations in those queries
pub const max_repeated_size = 1 << 20  // of the pages that "ibid." repeats, as they're printed

pub type OverQuota =
  | line
  | passage
  | paper
  | references
  | answers
  | names
  | namesakes
  | queries
  | repeats

pub OverQuota is Shown {
  fn text(self) -> Text {
    match self {
      :line => "a line is over {max_line_size} bytes"
      :passage => "over {max_passage_size} bytes of text have no break; add a blank line"
      :paper => "the paper is over {max_paper_size} bytes"
      :references => "the list has over {max_references} references"
      :answers => "the paper has over {max_answers} answers"
      :names => "the authors' names are over {max_names_size} bytes"
      :namesakes => "over {max_namesakes} references share a first author and a year"
      :queries => "too many citations need a query"
      :repeats => "too many pages are repeated"
    }
  }
}
