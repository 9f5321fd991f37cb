// The lines that a client and the server exchange.
import ./answers { Answer }
import ./paper { OmittedEntry, Query, Report }
import ./tokens

pub type Command = reference(Text) | answer(Text) | text(Text) | end

pub type BadCommand = not_utf8 | unknown | late_reference | misplaced_answer

pub BadCommand is Shown {
  fn text(self) -> Text {
    match self {
      :not_utf8 => "a line isn't UTF-8"
      :unknown => "expected REF, ANSWER, TEXT or END"
      :late_reference => "every REF has to come before the first TEXT"
      :misplaced_answer => "every ANSWER has to come after the last REF and before the first TEXT"
    }
  }
}

pub fn parse_command(line: [u8]) -> Command {
  // A manuscript's line is taken just as it was sent.
  claim if succeeds and result is :text(written) {
    line == "TEXT {written}" or (line == "TEXT" and written == "")
  }

  text = line.utf8() else fail BadCommand.not_utf8
  match text.cut(' ') {
    ("REF", some(entry)) if tokens.visible(entry).trim() != "" => :reference(entry.trim())
    ("REF", _) => :reference("")
    ("ANSWER", rest) => :answer(rest else "")
    ("TEXT", rest) => :text(rest else "")
    ("END", none) => :end
    else => fail BadCommand.unknown
  }
}

pub spec fn text_lines(text: Str) -> List<u8> {
  text.split_inclusive('\n')
    .flat_map(line => if line == "\n" { "TEXT\n".bytes } else { "TEXT ".bytes + line })
}

// Returns a TEXT reply for each line of `text`, in which every line ends with a newline.
pub fn text_replies(text: Str) -> Text {
  claim result == text_lines(text)

  var replies = ""
  for line in text.split_inclusive('\n') {
    replies.add(if line == "\n" { "TEXT" } else { "TEXT " })
    replies.add(line)
  }

  replies
}

spec fn query_line(query: Query) -> List<u8> {
  if query.answer is some(answer) {
    verdict = if answer.verdict is :entry(choice) {
      "entry {choice.written}".bytes
    } else {
      "keep".bytes
    }

    return "ANSWERED line {query.line} ".bytes + verdict + ": {query.citation}\n".bytes
  }

  (kind, entries) = match query.doubt {
    :missing => ("missing", "".bytes)
    :authorless => ("authorless", "".bytes)
    :numbered => ("numbered", "".bytes)
    :ambiguous(works) =>
      ("ambiguous", " entries ".bytes + works.map(work => signed_decimal(work.entry + 1)).join(","))
  }

  "QUERY {kind} line {query.line}".bytes + entries + ": {query.citation}\n".bytes
}

spec fn omission_line(omitted: OmittedEntry) -> List<u8> {
  OmittedEntry { entry, text, reason } = omitted
  match reason {
    :merged(work) => "MERGED entry {entry + 1} into entry {work.entry + 1}: {text}\n".bytes
    :uncited => "QUERY uncited entry {entry + 1}: {text}\n".bytes
    :unreadable => "QUERY unreadable entry {entry + 1}: {text}\n".bytes
  }
}

spec fn unused_line(answer: Answer) -> List<u8> {
  "QUERY unused answer {answer.number}: {answer.quotation}\n".bytes
}

spec fn reference_lines(references: [Text], count: Int) -> List<u8> {
  require count <= references.size

  range_list(0, count).flat_map(at => "REF {at + 1} {references[at]}\n".bytes)
}

pub spec fn report_lines(report: Report) -> List<u8> {
  reference_lines(report.references, report.references.size)
    + report.queries.flat_map(query_line)
    + report.omitted.flat_map(omission_line)
    + report.unused.flat_map(unused_line)
    + "DONE\n"
}

fn query_reply(query: Query) -> Text {
  claim result == query_line(query)

  line = "line {query.line}"
  heading = match query.answer?.verdict {
    some(:keep) => "ANSWERED {line} keep"
    some(:entry(choice)) => "ANSWERED {line} entry {choice.written}"
    none => match query.doubt {
      :missing => "QUERY missing {line}"
      :authorless => "QUERY authorless {line}"
      :numbered => "QUERY numbered {line}"
      :ambiguous(works) => {
        entries = works.map(work => "{work.entry + 1}").join(",")
        "QUERY ambiguous {line} entries {entries}"
      }
    }
  }

  "{heading}: {query.citation}\n"
}

// Returns the replies to END. Clients count entries from 1.
pub fn report_replies(report: Report) -> Text {
  claim result == report_lines(report)

  var replies = ""
  for at, text in report.references {
    invariant replies == reference_lines(report.references, at)

    replies.add("REF {at + 1} {text}\n")
  }

  spec listed = replies
  for at, query in report.queries {
    invariant replies == listed.bytes + report.queries[..at].flat_map(query_line)

    replies.add(query_reply(query))
  }

  spec queried = replies
  for at, omitted in report.omitted {
    invariant replies == queried.bytes + report.omitted[..at].flat_map(omission_line)

    entry = "entry {omitted.entry + 1}"
    heading = match omitted.reason {
      :merged(work) => "MERGED {entry} into entry {work.entry + 1}"
      :uncited => "QUERY uncited {entry}"
      :unreadable => "QUERY unreadable {entry}"
    }

    replies.add("{heading}: {omitted.text}\n")
  }

  spec reported = replies
  for at, answer in report.unused {
    invariant replies == reported.bytes + report.unused[..at].flat_map(unused_line)

    replies.add("QUERY unused answer {answer.number}: {answer.quotation}\n")
  }

  replies + "DONE\n"
}
