// Handles one board's connection. Boards share nothing but the image, which never changes.
import net
import tasks
import server/listener { Connection }
import ./chip { Block, Chip }
import ./download { Download, WrongReply }
import ./image { Image }
import ./layout { Layout }
import ./planner { Misfit }
import ./protocol { Violation, max_line_size }

pub fn options(shape: Chip) -> listener.Options {
  listener.Options {
    files_per_connection: 0,
    memory_per_connection: 2 * max_line_size + 256 * shape.blocks,
    shutdown_timeout: 4s,
    // The largest table, cut into the smallest pages, takes about 70 MB while it is revised.
    limits: tasks.Limits { cpu: :per_slice(10s), memory: 256 << 20 },
  }
}

type Outcome = bootable | rejected(code: Text, explanation: Text)

pub fn handle_connection(edit connection: Connection, firmware: Image) {
  serve_board(edit connection, firmware) catch Violation(violation) {
    connection.send("ERROR {violation.reason}\n")
  }
}

fn serve_board(edit connection: Connection, firmware: Image) {
  connection.mark_idle()  // A shutdown doesn't wait for a board that hasn't begun.
  hello = protocol.read_hello(connection.read_line(max_line_size))
  outcome = flash(edit connection, firmware, hello.chip) catch e {
    match e {
      Misfit(misfit) => Outcome.rejected(protocol.misfit_code(misfit), firmware.explain(misfit))
      Violation(violation) => {
        Log.line("board {hello.serial} is unfinished: {violation.reason}")
        fail violation
      }
      listener.EndReason(reason) => {
        Log.line("board {hello.serial} is unfinished: {reason}")
        fail reason
      }
    }
  }

  match outcome {
    :bootable => {
      Log.line("board {hello.serial} is bootable")
      connection.send("DONE\n")
    }
    :rejected(code, explanation) => {
      Log.line("board {hello.serial} is rejected: {explanation}")
      connection.send("REJECTED {code} {explanation}\n")
    }
  }
}

fn flash(edit connection: Connection, firmware: Image, shape: Chip) -> Outcome {
  if shape != firmware.chip {
    return :rejected("wrong-chip", "the image is for {firmware.chip.describe()}")
  }

  bad = protocol.read_blocks("BAD", connection.read_line(max_line_size), shape)
  retired = protocol.read_blocks("RETIRED", connection.read_line(max_line_size), shape)
  var progress = Download(firmware, latest_layout(firmware, bad, retired))
  while progress.command() is some(command) {
    connection.send(protocol.command_line(command))
    reply = protocol.read_reply(connection.read_line(max_line_size), shape)
    progress.answer(reply) catch WrongReply(_) {
      fail Violation { reason: "that isn't a reply to the last command" }
    }
  }

  :bootable
}

// Going through the board's failures in their order gives the layout that its last connection had.
// So a download can be resumed with nothing kept here, even after a restart.
pub fn latest_layout(firmware: Image, bad: [Block], retired: [Block]) -> Layout {
  claim if succeeds { firmware.is_placed_by(result) }
  claim if succeeds {
    every block in bad { result.is_bad[block] }
  }

  claim if succeeds {
    every block in retired { result.is_bad[block] }
  }

  var is_bad = List.filled(firmware.chip.blocks, false)
  for block in bad { is_bad[block] = true }
  var placed = firmware.lay_out(is_bad)
  for at, block in retired {
    invariant firmware.is_placed_by(placed)
    invariant every earlier in bad { placed.is_bad.get(earlier) == true }
    invariant every earlier in retired[..at] { placed.is_bad.get(earlier) == true }

    if placed.is_bad[block] { continue }
    if not tasks.yield_now() { fail listener.EndReason.aborted }
    placed = planner.revise(placed, block)
  }

  placed
}

// The listener calls this whenever a connection ends, unless handle_connection returned normally.
pub fn send_goodbye(socket: net.Conn, reason: listener.EndReason) {
  match reason {
    :full => _ = Net.write(socket, "ERROR the server is full\n")
    :too_long => _ = Net.write(socket, "ERROR the line is too long\n")
    :draining | :idle | :stopped(_) | :closed | :aborted => {}
  }
}
