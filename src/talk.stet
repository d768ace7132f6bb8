// Handles one board's connection.
import net
import tasks
import server/listener
import ./image { Image }
import ./protocol { Violation }

pub const options: listener.Options = listener.Options {
  files_per_connection: 0,
  shutdown_timeout: 4s,
}

pub fn handle_connection(edit connection: listener.Connection, firmware: Image) {
  serve_board(edit connection, firmware) catch Violation(violation) {
    connection.send("ERROR {violation.reason}\n")
  }
}

fn serve_board(edit connection: listener.Connection, firmware: Image) {
  connection.mark_idle()  // A shutdown doesn't wait for a board that hasn't begun.
  hello = protocol.read_hello(connection.read_line(protocol.max_line_size))
  if hello.chip != firmware.chip {
    return connection.send("REJECTED wrong-chip the image is for {firmware.chip.describe()}\n")
  }

  connection.send("DONE\n")
}

// The listener calls this whenever a connection ends, unless handle_connection returned normally.
pub fn send_goodbye(socket: net.Conn, reason: listener.EndReason) {
  match reason {
    :full => _ = Net.write(socket, "ERROR the server is full\n")
    :too_long => _ = Net.write(socket, "ERROR the line is too long\n")
    :draining | :idle | :stopped(_) | :closed | :aborted => {}
  }
}
