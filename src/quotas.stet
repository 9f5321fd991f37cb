// How much one connection may ask of the server. Sizes are in bytes.

pub const max_line_size = 64 << 10
pub const max_paper_size = 8 << 20
pub const max_references = 10_000
pub const max_namesakes = 500  // references that share a first author and a year

pub type OverQuota = line | paper | references | namesakes

pub OverQuota is Shown {
  fn text(self) -> Text {
    match self {
      :line => "a line is over {max_line_size} bytes"
      :paper => "the paper is over {max_paper_size} bytes"
      :references => "the list has over {max_references} references"
      :namesakes => "over {max_namesakes} references share a first author and a year"
    }
  }
}
