// Handles one board's connection. Connections share only the image, the ledger and the roster.
import net
import server/listener { Connection }
import ./chip { Chip }
import ./download { Command, Download, Reply, WrongReply }
import ./history
import ./image { Image }
import ./ledger { Watch }
import ./placement { Placement }
import ./planner { Misfit }
import ./protocol { Violation, max_line_size }
import ./roster { Arrival }
import ./verdict { Rejection }

type Outcome = bootable(shortfalls: LogLine) | rejected(Rejection) | unfinished(Violation)

pub fn handle_connection(edit connection: Connection, firmware: Image, arrival: Arrival) {
  claim never panics

  serve_board(edit connection, firmware, arrival) catch Violation(violation) {
    connection.send("ERROR {violation.reason}\n")
  }
}

fn serve_board(edit connection: Connection, firmware: Image, arrival: Arrival) {
  // A board is told that it's done only once its download has ended with a commit.
  claim before Connection.send(_, line) {
    if line == "DONE\n".bytes { last Download.command returned none }
  }

  claim before flash(_, _, _, serial, _) {
    last protocol.read_hello returned hello and serial == hello.serial
  }

  // No command or verdict is sent unless, since the last read, the board is found not to have
  // greeted on a newer connection.
  claim before Connection.send {
    last Arrival.is_replaced returned false
      and after Connection.read_line returned _ { Arrival.is_replaced called }
  }

  claim before Arrival.is_replaced(_, serial) {
    last protocol.read_hello returned hello and serial == hello.serial
  }

  connection.mark_idle()  // A shutdown doesn't wait for a board that hasn't begun.
  hello = protocol.read_hello(connection.read_line(max_line_size))
  var outcome = {
    Outcome.bootable(flash(edit connection, firmware, arrival, hello.serial, hello.chip))
  } catch e {
    match e {
      Rejection(rejection) => Outcome.rejected(rejection)
      Violation(violation) => Outcome.unfinished(violation)
      listener.EndReason(reason) => {
        Log.line("board {hello.serial} is unfinished: {reason}")
        fail reason
      }
    }
  }

  if arrival.is_replaced(hello.serial) { outcome = :unfinished(connected_again()) }
  match outcome {
    :bootable(shortfalls) => {
      Log.line("board {hello.serial} is bootable{shortfalls}")
      connection.send("DONE\n")
    }
    :rejected(rejection) => {
      explanation = verdict.explain(firmware, rejection)
      Log.line("board {hello.serial} is rejected: {explanation}")
      connection.send("REJECTED {verdict.code(rejection)} {explanation}\n")
    }
    :unfinished(violation) => {
      Log.line("board {hello.serial} is unfinished: {violation.reason}")
      fail violation
    }
  }
}

// Reads the rest of the greeting and runs the download. Once the board is bootable, this returns
// what the log should say of any copies that it lacks.
fn flash(
  edit connection: Connection,
  firmware: Image,
  arrival: Arrival,
  serial: Str,
  reported: Chip?,
) -> LogLine {
  claim never panics
  claim if succeeds { last Download.command returned none }

  // A rejection is for the wrong chip only if it is, and names only pieces of this image.
  claim if fails Rejection(:wrong_chip) { reported != firmware.chip }
  claim if fails Rejection(:no_layout(misfit)) { verdict.can_explain(firmware, misfit) }

  // The board's older connections are replaced by a whole greeting for the right chip, and by
  // nothing less. That comes before the planning, which may reject it.
  claim before Arrival.greet(_, greeted) {
    greeted == serial and reported == firmware.chip and protocol.read_blocks("RETIRED") returned _
  }

  claim before history.latest_layout { Arrival.greet called }

  // A download starts from both of the lists that the board sent, in their order.
  claim before Download.new(_, placed) {
    any protocol.read_blocks(first, _, _) returned bad {
      any protocol.read_blocks(second, _, _) returned retired {
        first == "BAD"
          and second == "RETIRED"
          and placed.is_bad == history.marks(bad + retired, firmware.chip)
          and (if history.layout_after(firmware, bad, retired) is some(earlier) {
            placed == earlier
          })
      }
    }
  }

  // The board is sent only the download's commands, and after a misfit its other failures. The
  // download is given only the board's replies.
  claim before Connection.send(_, line) {
    if Download.answer failed Misfit(_) {
      last Watch.pending returned failures
        and any block in failures { line == protocol.command_line(:retire(block)).bytes }
    } else {
      last Download.command returned some(command) and line == protocol.command_line(command).bytes
    }
  }

  claim before Download.answer(_, reply) { last protocol.read_reply returned reply }

  // A failure is in the ledger before its RETIRE is sent, and the ledger is asked after each reply.
  claim before Watch.new(watched) { watched == serial }
  claim before Connection.send {
    after Download.answer(download, _) returned _ {
      Watch.pending called
        and if download.failed_block() is some(block) {
          Watch.remember(_, block) called
            or any Watch.pending returned failures { failures.has(block) }
        }
    }
  }

  claim before Watch.remember(_, block) { last Download.failed_block returned some(block) }

  // It begins to expire only if the board lists it or confirms that it's retired.
  claim before Watch.settle(_, blocks) {
    if Connection.send called {
      last protocol.command_line(command) returned _
        and command is :retire(block)
        and blocks == [block]
        and last protocol.read_reply returned :ok
    } else {
      any protocol.read_blocks returned bad {
        any protocol.read_blocks returned retired { blocks == bad + retired }
      }
    }
  }

  // The download goes on, commits and ends only once all that the ledger has for it counts as bad.
  claim before Download.command(download) {
    download.command() == :withdraw
      or (last Watch.pending returned failures and download.has_heeded(failures))
  }

  shape = firmware.chip
  if reported != shape { fail Rejection.wrong_chip }

  watch = Watch(serial)
  bad = protocol.read_blocks("BAD", connection.read_line(max_line_size), shape)
  retired = protocol.read_blocks("RETIRED", connection.read_line(max_line_size), shape)
  arrival.greet(serial)
  watch.settle(bad + retired)
  latest = history.latest_layout(firmware, bad, retired) catch Misfit(misfit) {
    fail Rejection.no_layout(misfit)
  }

  caller = Caller { serial, chip: shape, arrival, watch }
  var progress = Download(firmware, latest)
  while progress.command() is some(command) {
    invariant progress.firmware == firmware

    // A board that keeps answering gets to the end.
    decreases (progress.good_blocks(), progress.phases_left(), progress.steps_left())

    reply = caller.ask(edit connection, command)
    progress.answer(reply) catch e {
      match e {
        WrongReply(_) => fail wrong_reply()
        Misfit(misfit) => {
          caller.retire_the_rest(edit connection, progress.placed)
          fail Rejection.no_layout(misfit)
        }
      }
    }

    // One that the ledger has passed on isn't news, and the board may have settled it since.
    if progress.failed_block() is some(block) and not watch.pending().has(block) {
      watch.remember(block)
    }

    progress.heed(watch.pending())
  }

  verdict.describe_shortfalls(firmware, progress.placed)
}

// The board at the other end of a connection, once it has greeted.
type Caller { serial: Str, chip: Chip, arrival: read Arrival, watch: read Watch }

// Sends a command and returns the reply. The ledger is told of a RETIRE that the board confirms.
fn Caller.ask(self, edit connection: Connection, command: Command) -> Reply {
  if @arrival.is_replaced(@serial) { fail connected_again() }
  connection.send(protocol.command_line(command))
  reply = protocol.read_reply(connection.read_line(max_line_size), @chip)
  if command is :retire(block) and reply is :ok { @watch.settle([block]) }
  reply
}

// A board that's about to be rejected still records its other failures.
fn Caller.retire_the_rest(self, edit connection: Connection, placed: Placement) {
  for block in @watch.pending() {
    if placed.is_bad.get(block) != false { continue }
    if @ask(edit connection, :retire(block)) is not :ok { fail wrong_reply() }
  }
}

fn connected_again() -> Violation { Violation { reason: "the board has connected again" } }

fn wrong_reply() -> Violation {
  Violation { reason: "that isn't a reply to the last command" }
}

// The listener calls this whenever a connection ends, unless handle_connection returned normally.
pub fn send_goodbye(socket: net.Conn, reason: listener.EndReason) {
  match reason {
    :full => _ = Net.write(socket, "ERROR the server is full\n")
    :too_long => _ = Net.write(socket, "ERROR the line is too long\n")
    :draining | :idle | :stopped(_) | :closed | :aborted => {}
  }
}
