// Handles one connection, which writes one disk.
import net
import tasks
import server/listener
import ./protocol

pub const options: listener.Options = listener.Options {
  shutdown_timeout: 4s,
  limits: tasks.Limits { cpu: :per_slice(10s), memory: 1 << 20 },
}

pub fn handle_connection(edit connection: listener.Connection) {
  request = protocol.parse_request(next_line(edit connection)) catch protocol.BadLine(reason) {
    return connection.send(protocol.error_line("{reason}"))
  }

  connection.send("READY {request.format.capacity()}\n")
}

fn next_line(edit connection: listener.Connection) -> List<u8> {
  connection.mark_idle()  // A shutdown doesn't wait for a caller's next line.
  connection.read_line(protocol.max_line_size)
}

// The listener calls this whenever a connection ends, unless handle_connection returned normally.
pub fn send_goodbye(socket: net.Conn, reason: listener.EndReason) {
  message = match reason {
    :full => "server full"
    :draining => "server stopping"
    :idle => "timed out"
    :too_long => "line too long"
    :stopped(_) | :closed | :aborted => return
  }

  _ = Net.write(socket, protocol.error_line(message))
}
