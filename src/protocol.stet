// The lines that a client and the server exchange.
import ./paper { Report }

pub type Command = reference(Text) | text(Text) | end

pub type BadCommand = not_utf8 | unknown | late_reference

pub BadCommand is Shown {
  fn text(self) -> Text {
    match self {
      :not_utf8 => "a line isn't UTF-8"
      :unknown => "expected REF, TEXT or END"
      :late_reference => "every REF has to come before the first TEXT"
    }
  }
}

pub fn parse_command(line: [u8]) -> Command {
  text = line.utf8() else fail BadCommand.not_utf8
  match text.cut(' ') {
    ("REF", rest) => :reference((rest else "").trim())
    ("TEXT", rest) => :text(rest else "")
    ("END", none) => :end
    else => fail BadCommand.unknown
  }
}

// Returns a TEXT reply for each line of `text`, in which every line ends with a newline.
pub fn text_replies(text: Str) -> Text {
  var replies = ""
  for line in text.split_inclusive('\n') {
    replies.add(if line == "\n" { "TEXT" } else { "TEXT " })
    replies.add(line)
  }

  replies
}

// Returns the replies to END. Clients count entries from 1.
pub fn report_replies(report: Report) -> Text {
  var replies = ""
  for at, text in report.references { replies.add("REF {at + 1} {text}\n") }

  for query in report.queries {
    heading = match query.doubt {
      :missing => "missing line {query.line}"
      :authorless => "authorless line {query.line}"
      :ambiguous(works) => {
        entries = works.map(work => "{work.entry + 1}").join(",")
        "ambiguous line {query.line} entries {entries}"
      }
    }

    replies.add("QUERY {heading}: {query.citation}\n")
  }

  for omitted in report.omitted {
    entry = "entry {omitted.entry + 1}"
    heading = match omitted.reason {
      :merged(work) => "MERGED {entry} into entry {work.entry + 1}"
      :uncited => "QUERY uncited {entry}"
      :unreadable => "QUERY unreadable {entry}"
    }

    replies.add("{heading}: {omitted.text}\n")
  }

  replies + "DONE\n"
}
