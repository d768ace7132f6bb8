// Runs the built server, for what a simulation can't show: real sockets, many boards and the
// largest sizes. It starts in an empty folder, with the server in PROGRAM and a free port in PORT.
import exec
import io
import json { Json }
import net
import random
import settings
import tasks
import server/listener
import ../demo/board { Board }
import ../demo/client

// These three are image.json, as README.md gives it. A field that's none is left out.
data Listing is Json { chip: Chip, sections: List<Section> }
data Chip is Json { blocks: Int, pages_per_block: Int, page_size: Int }

data Section is Json {
  name: Text,
  file: Text = "a.bin",  // This one has the scenario's content, and byte.bin has one byte.
  copies: Int? = none,
  min_copies: Int? = none,
  starts: List<Int>? = none,
  slots: List<Int>? = none,
  unbroken: Bool? = none,
  spares: Int? = none,
}

fn Chip.blank_board(self, serial: Str) -> Board {
  Board { serial, blocks: @blocks, pages_per_block: @pages_per_block, page_size: @page_size }
}

// Serves an image whose sections all hold `content`, in 512 MiB of memory, while `boards` runs.
fn with_server<E>(listing: Listing, content: [u8], boards: fn(net.Port) fails E) {
  if not try_server(listing, content, "512M", boards) { panic("an image that fits was refused") }
}

// Returns false if the server won't start, because the image is too large for that limit on memory.
fn try_server<E>(
  listing: Listing,
  content: [u8],
  limit: Setting,
  boards: fn(net.Port) fails E,
) -> Bool {
  program = Env.get("PROGRAM") else panic("PROGRAM isn't set")
  port = settings.port("PORT") else panic("PORT isn't set")
  io.make_folders("image")
  io.save("image/image.json", json.encode(listing))
  io.save("image/a.bin", content)
  io.save("image/byte.bin", [1])
  command = exec.any_program(program, ["--listen", "127.0.0.1:{port}", "--image", "image"])
  memory = exec.EnvVar { name: "STET_MEMORY", value: limit }
  start = exec.Start { output: :pipe, error: :inherit, settings: [memory] }
  :started(server) = exec.start(command, start) else panic("the server didn't start")
  if Exec.stream(server, :output)?.next() is none {
    refusal = exec.run(command, exec.Start { settings: [memory] }, 60s)
    if refusal.status is :exited(2) and refusal.error.contains("too large for the memory") {
      return false
    }

    panic("the server didn't start")
  }

  boards(port)
  if exec.stop(server, :term, 10s) is not :exited(0) { panic("the server didn't stop cleanly") }
  true
}

fn noise(size: Size) -> List<u8> {
  var rng = random.new(1)
  List.filled_by(size, _ => u8(rng.below(256)))
}

// Returns how many pages the board was sent.
fn flash(edit target: Board, port: net.Port, content: [u8]) -> Int {
  session = client.connect(edit target, "127.0.0.1", port)
  if session.last_line != "DONE" { panic("a board wasn't flashed") }
  unusable = Set.of(target.bad + target.retired)
  for entry in target.boot() {
    if entry.bytes != content { panic("a section has the wrong bytes") }
    if (entry.blocks + entry.spares).any(block => unusable.has(block)) {
      panic("a bad block is used")
    }
  }

  session.pages_sent
}

fn a_line_of_boards() {
  chip = Chip { blocks: 1024, pages_per_block: 16, page_size: 2048 }
  sections: List<Section> = [
    Section { name: "boot", copies: 2, starts: [0] },
    Section { name: "kernel", unbroken: true, spares: 2 },
    Section { name: "files", spares: 4 },
  ]
  content = noise(200_000)
  with_server(Listing { chip, sections }, content, port => {
    _ = tasks.map_index(100, i => {
      var target = chip.blank_board("line-{i}")
      target.bad = [1 + i % 37]
      target.weak = [(1 + i % 23, 1), (20 + i % 11, 0)]
      _ = flash(edit target, port, content)
      if flash(edit target, port, content) != 0 { panic("a finished board was sent pages") }
    })
  })
}

// Each board opens two connections at once, and the first one's greeting is the last to arrive.
// Planning for a large chip keeps the server busy, so that many connections are waiting for it.
fn crossed_greetings() {
  chip = Chip { blocks: 4096, pages_per_block: 1, page_size: 64 }
  sections: List<Section> = [Section { name: "files", spares: 2000 }]
  with_server(Listing { chip, sections }, [1], port => {
    _ = tasks.map_index(2_000, max_tasks: 16, i => {
      greeting = chip.blank_board("twice-{i}").greeting()
      older = net.connect("127.0.0.1", port)
      newer = net.connect("127.0.0.1", port)
      if exchange(newer, greeting) != "WITHDRAW"
          or exchange(older, greeting) != "ERROR the board has connected again"
          or exchange(newer, "OK\n") != "READ 64 0" {
        panic("an older connection was taken for the newer")
      }
    })
  })
}

fn exchange(socket: net.Conn, text: Str) -> Text {
  var connection = listener.wrap_outgoing(socket.id(), 60s)
  connection.send(text)
  connection.read_line(99).utf8_lossy()
}

// The most blocks, the largest pages and the most runs. The second board has the longest lines, and
// the third makes the runs move at every step of its history.
fn the_largest_chip() {
  chip = Chip { blocks: 16_384, pages_per_block: 1, page_size: 16_384 }
  sections: List<Section> = [
    Section { name: "runs", copies: 16, unbroken: true, spares: 4 },
    Section { name: "files", spares: 8500 },
  ]
  content = noise(1 << 20)
  with_server(Listing { chip, sections }, content, port => {
    var weak = Board {
      ..chip.blank_board("weak"),
      bad: List.filled_by(160, i => i * 100),
      weak: [(2, 0), (1_020, 0)],
    }

    _ = flash(edit weak, port, content)

    every_block = List.filled_by(16_384, block => block)
    var dead = Board { ..chip.blank_board("dead"), bad: every_block, retired: every_block }
    if not client.connect(edit dead, "127.0.0.1", port).last_line.starts_with("REJECTED too-few") {
      panic("a dead chip wasn't rejected")
    }

    var worn = Board { ..chip.blank_board("worn"), retired: List.filled_by(200, i => i * 67) }
    _ = flash(edit worn, port, content)
  })
}

// A file system fills most of a 128 MiB chip. Each of its blocks has a header of two pages, and is
// ff after that. The stuck bit is in the last page of a block, which gets no write.
fn an_empty_file_system() {
  chip = Chip { blocks: 1024, pages_per_block: 64, page_size: 2048 }
  sections: List<Section> = [Section { name: "files", spares: 4 }]
  block = noise(2 * 2048) + List.filled(62 * 2048, u8(0xff))
  content = List.filled(1_000, block).join([])
  with_server(Listing { chip, sections }, content, port => {
    var target = Board { ..chip.blank_board("empty"), stuck: [(7, 63, 0)] }

    // The block that fails has had its header by then, and the table has one page.
    if flash(edit target, port, content) != 2 * 1_001 + 1 { panic("the wrong pages were sent") }
    if target.retired != [7] { panic("a stuck bit in a skipped page wasn't noticed") }
  })
}

// Nearly every block is a slot. The worn board has moved a copy at each step of its history.
fn the_most_slots() {
  slots = List.filled_by(16_000, block => block)
  chip = Chip { blocks: 16_384, pages_per_block: 1, page_size: 64 }
  sections: List<Section> = [
    Section { name: "boot", copies: 255, min_copies: 2, unbroken: true, slots },
  ]
  content = noise(64)
  with_server(Listing { chip, sections }, content, port => {
    var worn = Board { ..chip.blank_board("worn"), retired: slots[..1_000], weak: [(1_100, 0)] }
    _ = flash(edit worn, port, content)
    if worn.boot().size != 255 { panic("a board with enough slots is short of copies") }

    var short = Board { ..chip.blank_board("short"), bad: slots[2..] }
    _ = flash(edit short, port, content)
    if short.boot().size != 2 { panic("a board with two good slots doesn't have two copies") }
  })
}

// Connects boards until the server says that it's full, and then fails a block on each of them.
// Sending all the pages would take too long, so this stops once the downloads have carried on.
fn fill_server(port: net.Port, chip: Chip, failed: Int, at_least: Int = 4) {
  var sockets = List<net.Conn>(), boards = List<listener.Connection>()
  loop {
    socket = net.connect("127.0.0.1", port)
    var connection = listener.wrap_outgoing(socket.id(), 60s)
    connection.send(chip.blank_board("big-{boards.size}").greeting())
    line = connection.read_line(99) catch _ { panic("a board was dropped without a word") }
    if line == "ERROR the server is full" and boards.size >= at_least { break }
    if line != "WITHDRAW" { panic("a download didn't begin") }
    sockets.push(socket)
    boards.push(connection)
  }

  for edit connection in boards {
    connection.send("OK\nFAIL {failed}\nOK\n")
    for command in ["READ ", "RETIRE {failed}", "READ "] {
      if not connection.read_line(99).starts_with(command) { panic("a download didn't go on") }
    }
  }
}

fn most_pieces(file: Str) -> List<Section> {
  List.filled_by(60, i => Section { name: i.zero_pad(32), file, copies: 255 })
}

// The most pieces, whose table has 800 KB, and the most spares. The smaller the pages, the more
// memory a table takes. Block 0 is the table's if it has several, and block 16,000 is a section's.
fn the_largest_tables() {
  most_spares: List<Section> = [Section { name: "a", spares: 16_200 }]
  for sections in [most_pieces("a.bin"), most_spares] {
    for page_size in [1, 3, 17, 16_384] {
      chip = Chip { blocks: 16_384, pages_per_block: 1024, page_size }
      for failed in [0, 16_000] {
        with_server(Listing { chip, sections }, [1], port => fill_server(port, chip, failed))
      }
    }
  }
}

// Returns false if the image is refused. If it isn't, the server has to serve each board that it
// takes.
fn fill_beside(size: Size, limit: Setting, chip: Chip, others: [Section] = []) -> Bool {
  listing = Listing { chip, sections: [Section { name: "a" }] + others }
  try_server(
    listing,
    List.filled(size, 'A'),
    limit,
    port => fill_server(port, chip, 0, at_least: 1),
  )
}

fn large_images() {
  chip = Chip { blocks: 4096, pages_per_block: 64, page_size: 2048 }
  if not fill_beside(300 << 20, "512M", chip) { panic("an image of 300 MiB was refused") }
  for size in [380, 430, 460] { _ = fill_beside(size << 20, "512M", chip) }
}

// Closes in on the largest image that the server takes, and fills the server beside each that it
// does. Small pages make an image larger than its file, many pieces make a board take the most
// memory, and many runs make a revision take the most.
fn images_at_the_limit() {
  runs = Section { name: "runs", file: "byte.bin", copies: 16, unbroken: true, spares: 900 }
  large = Chip { blocks: 16_384, pages_per_block: 64, page_size: 4096 }
  kinds: List<(Chip, List<Section>)> = [
    (Chip { blocks: 128, pages_per_block: 1024, page_size: 2049 }, []),
    (Chip { blocks: 16_384, pages_per_block: 1024, page_size: 17 }, []),
    (large, most_pieces("byte.bin")),
    (large, [runs]),
  ]
  for (chip, others) in kinds {
    var taken = 0, refused = 128 << 20
    while refused - taken > 256 << 10 {
      size = (taken + refused) / 2
      if fill_beside(size, "64M", chip, others) { taken = size } else { refused = size }
    }

    if taken < 8 << 20 { panic("an image that leaves plenty of room was refused") }
  }
}

fn main() {
  a_line_of_boards()
  crossed_greetings()
  the_largest_chip()
  an_empty_file_system()
  the_most_slots()
  the_largest_tables()
  large_images()
  images_at_the_limit()
}
