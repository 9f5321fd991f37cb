// Handles one connection, which carries one paper.
import net
import tasks
import server/listener
import ./catalog { Catalog }
import ./paper { Paper }
import ./protocol { BadCommand, Command }
import ./quotas { OverQuota, max_line_size, max_paper_size }

const reply_batch_size = 32 << 10

pub const options: listener.Options = listener.Options {
  shutdown_timeout: 4s,
  files_per_connection: 0,
  memory_per_connection: 128 << 20,  // The worst papers within the quotas take about 100 MB.
  limits: tasks.Limits { cpu: :per_slice(10s), memory: 256 << 20 },
}

type Session { received_size: Int = 0, unsent: Text = "" }

pub fn handle_connection(edit connection: listener.Connection) {
  var session = Session {}
  session.convert_paper(edit connection) catch e {
    match e {
      BadCommand(reason) => session.unsent.add("ERROR {reason}\n")
      OverQuota(reason) => session.unsent.add("ERROR {reason}\n")
      listener.EndReason(reason) => fail reason
    }
  }

  session.flush(edit connection)
}

fn Session.convert_paper(edit self, edit connection: listener.Connection) {
  var references = Catalog(), command = @read_command(edit connection)
  while command is :reference(text) {
    if not text.is_empty() { references.add(text) }
    command = @read_command(edit connection)
  }

  var manuscript = Paper(references)
  while command is :text(line) {
    @unsent.add(protocol.text_replies(manuscript.add_line(line)))
    command = @read_command(edit connection)
  }

  if command is :reference(_) { fail BadCommand.late_reference }
  @unsent.add(protocol.text_replies(manuscript.end_text()))
  @unsent.add(protocol.report_replies(manuscript.report()))
}

// Replies are batched, but never held back while the server waits for the client.
fn Session.read_command(edit self, edit connection: listener.Connection) -> Command {
  if @unsent.size >= reply_batch_size or not connection.buffered().has('\n') {
    @flush(edit connection)
  }

  line = connection.read_line(max_line_size) catch :too_long { fail OverQuota.line }
  @received_size += line.size + if connection.had_crlf { 2 } else { 1 }
  if @received_size > max_paper_size { fail OverQuota.paper }
  protocol.parse_command(line)
}

// A client may send its whole paper before it reads anything, so this reads while it waits.
fn Session.flush(edit self, edit connection: listener.Connection) {
  if not @unsent.is_empty() { connection.send_while_reading(@unsent, max_paper_size) }
  @unsent.clear()
  connection.mark_idle()
}

// The listener calls this whenever a connection ends, unless handle_connection returned normally.
pub fn send_goodbye(socket: net.Conn, reason: listener.EndReason) {
  why = match reason {
    :full => "the server is full"
    :draining => "the server is shutting down"
    :idle => "timed out before END"
    :closed => "the input ended before END"
    :too_long | :stopped(_) | :aborted => return
  }

  _ = Net.write(socket, "ERROR {why}\n")
}
