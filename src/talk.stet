// Handles one connection, which carries one paper.
import net
import tasks
import server/listener
import ./answers { Answers, BadAnswer }
import ./catalog { Catalog }
import ./paper { Paper }
import ./protocol { BadCommand, Command }
import ./quotas { OverQuota, max_line_size, max_paper_size }

const reply_batch_size = 32 << 10

pub const options: listener.Options = listener.Options {
  shutdown_timeout: 4s,
  files_per_connection: 0,
  // Papers that fill a quota take up to about 100 MB. But the entries that queries list have no
  // quota, so a paper can run past even the limit below, and then ends with no ERROR.
  memory_per_connection: 128 << 20,
  limits: tasks.Limits { cpu: :per_slice(10s), memory: 256 << 20 },
}

type Session { paper_size: Int = 0, unsent: Text = "", sent: ProofOnly<List<u8>> = proof_only([]) }

spec fn Session.replies(self) -> List<u8> { @sent + @unsent.bytes }

pub fn handle_connection(edit connection: listener.Connection) {
  claim if succeeds { Session.convert_paper called }
  claim if succeeds {
    after Session.convert_paper(_, _) returned _ { Session.flush returned _ }
  }

  var session = Session {}
  session.convert_paper(edit connection) catch e {
    match e {
      BadCommand(reason) => session.unsent.add("ERROR {reason}\n")
      BadAnswer(reason) => session.unsent.add("ERROR {reason}\n")
      OverQuota(reason) => session.unsent.add("ERROR {reason}\n")
      listener.EndReason(reason) => fail reason
    }
  }

  session.flush(edit connection)
}

spec fn converted_lines() -> List<u8> {
  Paper.add_line.calls.flat_map(call => protocol.text_lines(call.result else ""))
}

spec fn lines_read() -> Int {
  Session.read_command.calls.count(call => call.result is some(:text(_)))
}

spec fn entries_read() -> Int {
  Session.read_command.calls.count(call => call.result is some(:reference(text)) and text != "")
}

spec fn answers_read() -> Int {
  Session.read_command.calls.count(call => call.result is some(:answer(_)))
}

fn Session.convert_paper(edit self, edit connection: listener.Connection) {
  // Each entry, answer and line is passed on as it was read, and none is skipped.
  claim before Catalog.add(_, text) {
    last Session.read_command returned command and command == :reference(text)
  }

  claim before Answers.add(_, text, _) {
    last Session.read_command returned command and command == :answer(text)
  }

  claim before Paper.add_line(_, line) {
    last Session.read_command returned command and command == :text(line)
  }

  claim if succeeds {
    Catalog.add.calls.size == entries_read()
      and Answers.add.calls.size == answers_read()
      and Paper.add_line.calls.size == lines_read()
  }

  // The replies are all of the converted text, in order, and then the report.
  claim before Paper.report(_) { Paper.end_text returned _ }
  claim if succeeds {
    last Paper.end_text returned rest
      and last Paper.report returned report
      and @replies()
        == old @replies()
          + converted_lines()
          + protocol.text_lines(rest)
          + protocol.report_lines(report)
  }

  var references = Catalog(), command = @read_command(edit connection)
  while command is :reference(text) {
    invariant entries_read()
      == Catalog.add.calls.size + if command is :reference(next) and next != "" { 1 } else { 0 }
    invariant answers_read() == if command is :answer(_) { 1 } else { 0 }
    invariant lines_read() == if command is :text(_) { 1 } else { 0 }

    // The authors that replace dashes count as if they had been sent.
    if not text.is_empty() { @count_bytes(references.add(text)) }
    command = @read_command(edit connection)
  }

  var given = Answers()
  while command is :answer(text) {
    invariant answers_read() == Answers.add.calls.size + if command is :answer(_) { 1 } else { 0 }
    invariant lines_read() == if command is :text(_) { 1 } else { 0 }
    invariant entries_read() == Catalog.add.calls.size

    given.add(text, references.entries.size)
    command = @read_command(edit connection)
    if command is :reference(_) { fail BadCommand.misplaced_answer }
  }

  var manuscript = Paper(references, given)
  while command is :text(line) {
    invariant @replies() == old @replies() + converted_lines()
    invariant lines_read() == Paper.add_line.calls.size + if command is :text(_) { 1 } else { 0 }
    invariant command is :reference(_) or entries_read() == Catalog.add.calls.size
    invariant command is :answer(_) or answers_read() == Answers.add.calls.size

    @unsent.add(protocol.text_replies(manuscript.add_line(line)))
    command = @read_command(edit connection)
  }

  if command is :reference(_) { fail BadCommand.late_reference }
  if command is :answer(_) { fail BadCommand.misplaced_answer }
  @unsent.add(protocol.text_replies(manuscript.end_text()))
  @unsent.add(protocol.report_replies(manuscript.report()))
}

// Replies are batched, but never held back while the server waits for the client.
fn Session.read_command(edit self, edit connection: listener.Connection) -> Command {
  claim if succeeds { @replies() == old @replies() }

  // The command is that of the one line that it reads.
  claim if succeeds { listener.Connection.read_line.calls.size == 1 }
  claim before protocol.parse_command(parsed) {
    last listener.Connection.read_line returned received and received == parsed
  }

  claim if succeeds {
    last protocol.parse_command returned command and command == result
  }

  if @unsent.size >= reply_batch_size or not connection.buffered().has('\n') {
    @flush(edit connection)
  }

  line = connection.read_line(max_line_size) catch :too_long { fail OverQuota.line }
  @count_bytes(line.size + if connection.had_crlf { 2 } else { 1 })
  protocol.parse_command(line)
}

fn Session.count_bytes(edit self, size: Int) {
  @paper_size += size
  if @paper_size > max_paper_size { fail OverQuota.paper }
}

// A client may send its whole paper before it reads anything, so this reads while it waits.
fn Session.flush(edit self, edit connection: listener.Connection) {
  claim before listener.Connection.send_while_reading(_, bytes, _) { bytes == old @unsent }
  claim if succeeds {
    listener.Connection.send_while_reading.calls.size == if old @unsent == "" { 0 } else { 1 }
  }

  claim if succeeds { @replies() == old @replies() and @unsent == "" }

  if not @unsent.is_empty() { connection.send_while_reading(@unsent, max_paper_size) }
  @sent = proof_only(@sent + @unsent.bytes)
  @unsent.clear()
  connection.mark_idle()
}

// The listener calls this whenever a connection ends, unless handle_connection returned normally.
pub fn send_goodbye(socket: net.Conn, reason: listener.EndReason) {
  why = match reason {
    :full => "the server is full"
    :draining => "the server is shutting down"
    :idle => "timed out before END"
    :closed => "the input ended before END"
    :too_long | :stopped(_) | :aborted => return
  }

  _ = Net.write(socket, "ERROR {why}\n")
}
