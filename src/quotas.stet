// How much one connection may ask of the server. Sizes are in bytes.

pub const max_line_size = 64 << 10
pub const max_paper_size = 8 << 20

pub type OverQuota = line | paper

pub OverQuota is Shown {
  fn text(self) -> Text {
    match self {
      :line => "a line is over {max_line_size} bytes"
      :paper => "the paper is over {max_paper_size} bytes"
    }
  }
}
