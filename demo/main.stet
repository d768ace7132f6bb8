// board --server HOST:PORT [--serial SERIAL] [--bad BLOCK]… [--weak BLOCK]…
//
// Plays a board with the chip that demo/image is for, and prints what it finds when it boots.
import cli
import settings
import ./board { Board }
import ./client

data Options {
  server: settings.Peer,  // where the server listens
  serial: Text? = none,   // Each run is a blank chip, so by default it has a new one.
  bad: List<Int> = [],    // a block that the board reports as bad
  weak: List<Int> = [],   // a block that seems good until a page is written to it
}

Options is cli.Cli {
  server as "--server", serial as "--serial", bad as "--bad", weak as "--weak"
}

// The exit code is 1 if the board doesn't end up bootable.
fn main() -> u8 {
  Options { server, serial, bad, weak } = cli.read<Options>("board")
  var target = Board {
    serial: serial else "demo-{Random.below(1 << 48).hex(12)}",
    blocks: 24,
    pages_per_block: 4,
    page_size: 64,
    bad,
    weak: weak.map(block => (block, 0)),
  }

  session = client.connect(edit target, server.host, server.port)
  Console.print("{session.pages_sent} pages sent, blocks retired: {target.retired}")
  Console.print(session.last_line)
  if session.last_line != "DONE" { return 1 }

  for entry in target.boot() {
    Console.print("{entry.name} {entry.copy_number}: blocks {entry.blocks}, spares {entry.spares}")
  }

  0
}
