// The lines that a client and the server exchange.

pub type Command = text(Text) | end

pub type BadCommand = not_utf8 | unknown

pub BadCommand is Shown {
  fn text(self) -> Text {
    match self {
      :not_utf8 => "a line isn't UTF-8"
      :unknown => "expected REF, TEXT or END"
    }
  }
}

pub fn parse_command(line: [u8]) -> Command {
  text = line.utf8() else fail BadCommand.not_utf8
  match text.cut(' ') {
    ("TEXT", rest) => :text(rest else "")
    ("END", none) => :end
    else => fail BadCommand.unknown
  }
}

// Returns a TEXT reply for each line of `text`, in which every line ends with a newline.
pub fn text_replies(text: Str) -> Text {
  var replies = ""
  for line in text.split_inclusive('\n') {
    replies.add(if line == "\n" { "TEXT" } else { "TEXT " })
    replies.add(line)
  }

  replies
}
