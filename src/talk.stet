// Handles one connection: it reads each line, and sends one reply for it.
import net
import tasks
import server/listener
import ./protocol { CloseReason, Closed, Reply }
import ./stream { Stream }

const max_line_size = 1 << 20

pub const options: listener.Options = listener.Options {
  shutdown_timeout: 4s,
  files_per_connection: 0,
  limits: tasks.Limits { cpu: :per_slice(10s), memory: 16 * max_line_size },
}

pub fn handle_connection(edit connection: listener.Connection) {
  var state = Stream.new()
  loop {
    connection.mark_idle()  // A shutdown doesn't wait for a connection that is between requests.
    line = connection.read_line(max_line_size)

    // A line with no verb may have been meant as a marker, so it isn't safe to carry on after it.
    reply = if protocol.parse_request(line) is some(request) {
      state.answer(request)
    } else {
      closing(:unknown_command)
    }

    connection.send(reply.line())
    if reply is :closed(_) { return }
  }
}

// The listener calls this whenever a connection ends, unless handle_connection returned normally.
pub fn send_goodbye(socket: net.Conn, reason: listener.EndReason) {
  told: CloseReason = match reason {
    :full => :full
    :idle => :idle
    :draining => :shutting_down
    :too_long | :stopped(_) | :closed | :aborted => return
  }

  _ = Net.write(socket, closing(told).line())
}

fn closing(reason: CloseReason) -> Reply { :closed(Closed { reason }) }
