// Handles one connection: it reads each line, and sends one reply for it.
import net
import tasks
import server/listener
import ./protocol { CloseReason, Closed, Line, Reply, max_line_size }
import ./stream { Stream }

// How far a client that sends without reading may get ahead of its replies.
const max_read_ahead = 16 << 20

pub const options: listener.Options = listener.Options {
  shutdown_timeout: 4s,
  request_read_timeout: 60s,
  write_timeout: 1h,  // A client may send its whole batch, however slowly, before it reads.
  files_per_connection: 0,

  // Two templates can take 140 MiB, the read-ahead 48 and a record's rows 40.
  memory_per_connection: 256 << 20,

  // The largest passage can take over 10 s to repeat for 2,000 rows, if its parts give nothing.
  limits: tasks.Limits { cpu: :per_slice(2m), memory: 256 << 20 },
}

pub fn handle_connection(edit connection: listener.Connection) {
  // Each line that's read gets one reply, before the next is read.
  claim before read_line(_) {
    read_line.calls.size == listener.Connection.send_while_reading.calls.size
  }

  claim before listener.Connection.send_while_reading(_, _, _) {
    read_line.calls.size == listener.Connection.send_while_reading.calls.size + 1
  }

  var state = Stream.new()
  loop {
    connection.mark_idle()  // A shutdown doesn't wait for a connection that is between requests.

    // There may be more requests waiting than a shutdown has time to answer.
    if listener.is_draining() { fail listener.EndReason.draining }
    line = read_line(edit connection)

    // A line with no verb may have been meant as a marker, so it isn't safe to carry on after it.
    reply = if protocol.parse_request(line) is some(request) {
      state.answer(request)
    } else {
      closing(:unknown_command)
    }

    connection.send_while_reading(reply.line(), max_read_ahead)
    if reply is :closed(_) { return }
  }
}

// A line that can't be read whole still gets its reply, so its start is kept for the verb.
fn read_line(edit connection: listener.Connection) -> Line fails listener.EndReason {
  bytes = connection.read_line(max_line_size) catch reason {
    if reason is :too_long {
      start = copy connection.buffered().first_items(64)
      skip_line(edit connection)
      return Line { bytes: start, damage: :too_long }
    }

    if reason is not :closed or connection.buffered_size() == 0 { fail reason }
    return Line { bytes: connection.read_some(max_line_size + 1), damage: :cut_off }
  }

  Line { bytes }
}

// If the stream ends in the line, the library's skip_line resets the connection, and that would
// lose the line's reply.
fn skip_line(edit connection: listener.Connection) fails listener.EndReason {
  loop {
    if connection.buffered().find('\n') is some(at) { return connection.skip(at + 1) }
    connection.skip(connection.buffered_size())
    connection.fill_buffer() catch :closed { return }
  }
}

// The listener calls this whenever a connection ends, unless handle_connection returned normally.
pub fn send_goodbye(socket: net.Conn, reason: listener.EndReason) {
  told: CloseReason = match reason {
    :full => :full
    :idle => :idle
    :draining => :shutting_down
    :too_long | :stopped(_) | :closed | :aborted => return
  }

  _ = Net.write(socket, closing(told).line())
}

fn closing(reason: CloseReason) -> Reply { :closed(Closed { reason }) }
