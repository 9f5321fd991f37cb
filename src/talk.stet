// Handles one connection, which carries one paper.
import net
import tasks
import server/listener
import ./protocol { BadCommand }
import ./quotas { OverQuota, max_line_size, max_paper_size }

const reply_batch_size = 32 << 10

pub const options: listener.Options = listener.Options {
  shutdown_timeout: 4s,
  files_per_connection: 0,
  memory_per_connection: 4 << 20,
  limits: tasks.Limits { cpu: :per_slice(10s), memory: 256 << 20 },
}

pub fn handle_connection(edit connection: listener.Connection) {
  var replies = ""
  convert_paper(edit connection, edit replies) catch e {
    match e {
      BadCommand(reason) => replies.add("ERROR {reason}\n")
      OverQuota(reason) => replies.add("ERROR {reason}\n")
      listener.EndReason(reason) => fail reason
    }
  }

  send(edit connection, edit replies)
}

// Reads commands up to END. The replies that haven't been sent yet are left in `replies`.
fn convert_paper(edit connection: listener.Connection, edit replies: Text) {
  var paper_size = 0
  loop {
    if replies.size >= reply_batch_size or not connection.buffered().has('\n') {
      send(edit connection, edit replies)
    }

    line = connection.read_line(max_line_size) catch :too_long { fail OverQuota.line }
    paper_size += line.size + if connection.had_crlf { 2 } else { 1 }
    if paper_size > max_paper_size { fail OverQuota.paper }

    match protocol.parse_command(line) {
      :text(text) => replies.add(protocol.text_replies("{text}\n"))
      :end => return replies.add("DONE\n")
    }
  }
}

// A client may send its whole paper before it reads anything, so this reads while it waits.
fn send(edit connection: listener.Connection, edit replies: Text) {
  if not replies.is_empty() { connection.send_while_reading(replies, max_paper_size) }
  replies.clear()
  connection.mark_idle()
}

// The listener calls this whenever a connection ends, unless handle_connection returned normally.
pub fn send_goodbye(socket: net.Conn, reason: listener.EndReason) {
  why = match reason {
    :full => "the server is full"
    :draining => "the server is shutting down"
    :idle => "timed out before END"
    :closed => "the input ended before END"
    :too_long | :stopped(_) | :aborted => return
  }

  _ = Net.write(socket, "ERROR {why}\n")
}
