// Plays a board's side of a connection in a scene, and picks out the lines that the server sent.
import server/scenarios { close, write_bytes }
import /demo/board { Board }

// Sends text on the named connection, which stays open, and returns what arrives within a second.
pub fn send(connection: Str, text: Str) -> Text {
  write_bytes(connection, text, 1s).bytes().utf8_lossy()
}

pub fn without_bytes(line: Str) -> Str {
  if line.starts_with("WRITE") { line.cut_last(' ').0 } else { line.trim() }
}

// Where a board stops playing its part.
pub type Stop =
  | at_verdict
  | before(command: Text)  // It doesn't carry this one out.
  | after(commands: Int)   // It carries out the last of these, but doesn't reply.

// Plays the board's part from `first`, a line that the server has sent. Returns each line that the
// board took, without the pages' bytes. The connection stays open.
pub fn carry_on(
  connection: Str,
  edit target: Board,
  first: Str,
  stop: Stop = :at_verdict,
) -> List<Text> {
  var line = copy first, lines = List<Text>()
  loop {
    if stop is :before(command) and without_bytes(line) == command { return lines }
    lines.push(without_bytes(line))
    reply = target.answer(line) else break
    if stop == :after(lines.size) { return lines }
    line = send(connection, "{reply}\n")
  }

  expect stop is not :before(_)
  lines
}

// Greets, carries on to the verdict or for `max_lines` commands, and hangs up.
pub fn connect(connection: Str, edit target: Board, max_lines: Int = 200) -> List<Text> {
  lines = carry_on(connection, edit target, send(connection, target.greeting()), :after(max_lines))
  close(connection)
  lines
}

// Greets, and carries on until the server sends `command`, which is left waiting for its reply.
pub fn connect_until(connection: Str, edit target: Board, command: Str) -> List<Text> {
  carry_on(connection, edit target, send(connection, target.greeting()), :before(command))
}

// The board says that `block` has failed at its first write, and doesn't take the RETIRE.
pub fn fail_first_write(connection: Str, edit target: Board, block: Int) {
  _ = connect_until(connection, edit target, "WRITE {block} 0")
  expect send(connection, "FAIL {block}\n") == "RETIRE {block}\n"
}

// Takes a board's first connection up to a READ, whose reply is then held up.
pub fn leave_open(connection: Str, edit target: Board) {
  _ = connect_until(connection, edit target, "READ 0 0")
}

// The last line on a connection that the board has left for a newer one.
pub const left_behind = "ERROR the board has connected again\n"

pub fn expect_left_behind(connection: Str, reply: Str) {
  last = write_bytes(connection, reply, 1s)
  expect last.bytes() == left_behind and last.is_closed()
}

// Each failure arrives on a connection of its own, which the board has left.
pub fn leave_failures(edit target: Board, blocks: [Int]) {
  for block in blocks { leave_open("old-{block}", edit target) }
  leave_open("last", edit target)
  close("last")
  for block in blocks { expect_left_behind("old-{block}", "FAIL {block}\n") }
}

// ## Lines

pub fn can_fail(command: Str) -> Bool { command is "READ" | "ERASE" | "WRITE" | "COMMIT" }

pub fn writes_in(lines: [Text]) -> List<Text> { lines.filter(line => line.starts_with("WRITE")) }

pub fn lines_about(block: Int, lines: [Text]) -> List<Text> {
  lines.filter(line => line.words().get(1) == "{block}")
}
