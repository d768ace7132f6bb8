// What a board may say, and how slowly, and what the log says of it.
import server/scenarios { checkpoint, write_bytes }
import ./demo
import ./playing { connect, send, without_bytes, writes_in }
import ./small

// ## The greeting

test "a malformed greeting closes the connection" with scenarios {
  small.serve(() => {
    line =
      each("\n", "hello b1 12 2 64\n", "HELLO b1 12 2\n", "HELLO b/1 12 2 64\n", "HELLO b 0 2 64\n")
    reply = write_bytes("a", line, 1s)
    expect reply.bytes() == "ERROR expected HELLO serial blocks pages-per-block page-size\n"
    expect reply.is_closed()
  })
}

test "a serial may have 32 letters, and not 33" with scenarios {
  demo.serve(() => {
    expect send("a", demo.new_board("s".repeat(32)).greeting()) == "WITHDRAW\n"
    expect send("b", demo.new_board("s".repeat(33)).greeting())
      == "ERROR expected HELLO serial blocks pages-per-block page-size\n"
  })
}

test "a board with another chip is rejected" with scenarios {
  small.serve(() => {
    reply = write_bytes("a", "HELLO b1 12 4 64\n", 1s)
    expect reply.bytes()
      == "REJECTED wrong-chip the image is for 12 blocks of 2 pages of 64 bytes\n"
    expect reply.is_closed()
  })
}

test "a chip that's larger than any image can be for is the wrong chip too" with scenarios {
  shape = each("32768 2 64", "12 2048 64", "12 2 32768")
  small.serve(() => {
    expect send("a", "HELLO b1 {shape}\nBAD\nRETIRED\n")
      == "REJECTED wrong-chip the image is for 12 blocks of 2 pages of 64 bytes\n"
  })
}

type Positive = Int where it > 0

test "whatever its chip, a board gets a download or a verdict" (
  blocks: Positive?,
  pages: Positive?,
  page_size: Positive?,
) with scenarios {
  shape = "{blocks else 12} {pages else 2} {page_size else 64}"
  small.serve(() => {
    expect send("a", "HELLO b1 {shape}\nBAD\nRETIRED\n")
      .starts_with(if shape == "12 2 64" { "WITHDRAW" } else { "REJECTED wrong-chip" })
  })
}

// ## Other lines

test "CR LF, hex in upper case and the longest serial change no command" with scenarios {
  demo.serve(() => {
    var plain = demo.new_board("A"), odd = demo.new_board("s".repeat(32))
    var line = send("odd", odd.greeting().replace("\n", "\r\n")), commands = List<Text>()
    while odd.answer(line) is some(reply) {
      commands.push(without_bytes(line))
      line = send("odd", "{reply.upper_ascii()}\r\n")
    }

    expect line == "DONE\n" and commands.size == 89 and writes_in(commands).size == 38
    expect connect("plain", edit plain) == commands + ["DONE"] and odd.flash == plain.flash
  })
}

test "a line that the protocol doesn't allow ends the download" with scenarios {
  (lines, error) = each(
    ("OK\n", "expected BAD and a list of blocks"),
    ("BAD\nOK\n", "expected RETIRED and a list of blocks"),
    ("BAD 12\n", "a block is a number from 0 to 11"),
    ("BAD -1\n", "a block is a number from 0 to 11"),
    ("BAD\nRETIRED\nYES\n", "expected OK, DATA page or FAIL block"),
    ("BAD\nRETIRED\nDATA ff\n", "a page is 64 bytes in hex"),
    ("BAD\nRETIRED\nOK\nFAIL 12\n", "a block is a number from 0 to 11"),
    ("BAD 5\nRETIRED\nOK\nFAIL 5\n", "that isn't a reply to the last command"),
    ("BAD\nRETIRED\nFAIL 5\n", "that isn't a reply to the last command"),
    ("BAD\nRETIRED\nOK\nOK\n", "that isn't a reply to the last command"),
  )
  small.serve(() => {
    reply = write_bytes("a", small.hello + lines, 1s)
    expect reply.bytes().ends_with("ERROR {error}\n")
    expect reply.is_closed()
  })
}

test "a line that's too long closes the connection" with scenarios {
  small.serve(() => {
    reply = write_bytes("a", "{small.hello}BAD{" 1".repeat(66_000)}\n", 1s)
    expect reply.bytes() == "ERROR the line is too long\n"
    expect reply.is_closed()
  })
}

// ## Slow boards

test "a board may take nearly a minute over every reply" with scenarios {
  small.serve(() => {
    var target = small.new_board(), line = send("a", target.greeting())
    while target.answer(line) is some(reply) {
      expect write_bytes("a", "", 58s).bytes() == ""
      line = send("a", "{reply}\n")
    }

    expect line == "DONE\n"
  })
}

test "a reply may take over a minute, as long as it keeps arriving" with scenarios {
  small.serve(() => {
    expect send("a", "{small.hello}BAD\nRETIRED\n") == "WITHDRAW\n"
    for part in ["O", "K"] { expect write_bytes("a", part, 50s).bytes() == "" }
    expect send("a", "\n") == "READ 0 0\n"
  })
}

test "a board that goes silent is dropped, with no table" with scenarios {
  small.serve(() => {
    expect send("a", "{small.hello}BAD\nRETIRED\n") == "WITHDRAW\n"
    expect send("a", "OK\n") == "READ 0 0\n"
    reply = write_bytes("a", "", 70s)
    expect reply.bytes() == "" and reply.is_closed()
  })
}

// ## The log

test "the log says how each board's connection ended" with scenarios {
  small.serve(() => {
    since = checkpoint()
    var target = small.new_board()
    _ = connect("a", edit target, 3)
    _ = connect("a", edit target)
    _ = send("b", "{small.hello}BAD 0\nRETIRED\n")
    _ = send("c", "{small.hello}BAD x\n")
    for line in ["demo is unfinished", "demo is bootable", "b1 is rejected", "b1 is unfinished"] {
      expect since.was_logged(line)
    }
  })
}
