// Pages that are read back blank and never written: those of all ff, and the rest of a last block.
import server/scenarios { close }
import /demo/board { Board }
import ../main { folder_of, with_image }
import ./demo
import ./playing { carry_on, connect, connect_until, lines_about, send, writes_in }

fn ff_bytes(size: Size) -> List<u8> { List.filled(size, 0xff) }

// A letter is a page of 64 of that letter, and a dash is a page of ff. Spaces may part the blocks.
fn pages_like(pattern: Str) -> List<u8> {
  marks = pattern.replace(" ", "")
  marks.bytes.flat_map(mark => List.filled(64, if mark == '-' { 0xff } else { mark }))
}

const sparse_file = pages_like("A--- A-A- ---- -AAA")

const sparse_writes: List<Text> = [
  "WRITE 8 0", "WRITE 9 0", "WRITE 9 2", "WRITE 11 1", "WRITE 11 2", "WRITE 11 3",
]

// Boot's two copies and the kernel come first with 21 writes, and the table comes last with 3.
fn writes_for_files(lines: [Text]) -> List<Text> {
  writes = writes_in(lines)
  expect lines.last() == "DONE"
  copy writes[21..writes.size - 3]
}

test "pages of ff get no write, and their blocks are erased and keep their place" with scenarios {
  with_image(demo.image_with("files.txt", sparse_file), () => {
    var target = demo.used_board()
    lines = connect("a", edit target)
    expect writes_in(lines).size == 30 and writes_for_files(lines) == sparse_writes
    expect lines_about(10, lines) == ["READ 10 0"] + demo.blanking_of(10)
    demo.expect_files_in(target, [8, 9, 10, 11])
    expect target.boot()[3].bytes == sparse_file and sparse_file.size == 1_024
  })
}

test "a blank board gets the same writes, and none when it greets again" with scenarios {
  with_image(demo.image_with("files.txt", sparse_file), () => {
    var target = demo.new_board("A")
    lines = connect("a", edit target)
    expect writes_in(lines).size == 30 and writes_for_files(lines) == sparse_writes
    demo.expect_files_in(target, [8, 9, 10, 11])

    again = connect("a", edit target)
    expect again.last() == "DONE" and writes_in(again) == []
    expect again.filter(line => line.starts_with("ERASE")) == ["ERASE 5", "ERASE 12", "ERASE 13"]
  })
}

test "a block that takes a failed one's place skips the same pages" with scenarios {
  with_image(demo.image_with("files.txt", sparse_file), () => {
    var target = demo.used_board()
    before = connect_until("a", edit target, "WRITE 9 2")
    lines = before + ["WRITE 9 2"] + carry_on("a", edit target, send("a", "FAIL 9\n"))
    expect lines.last() == "DONE" and writes_in(lines).size == 32 and target.retired == [9]
    expect writes_in(lines_about(15, lines)) == ["WRITE 15 0", "WRITE 15 2"]
    demo.expect_files_in(target, [8, 15, 10, 11])
  })
}

test "a board that reconnects carries on after a skipped page" with scenarios {
  with_image(demo.image_with("files.txt", sparse_file), () => {
    var target = demo.used_board()
    _ = connect_until("a", edit target, "WRITE 9 2")
    close("a")

    lines = connect("a", edit target)
    expect lines.last() == "DONE" and writes_in(lines).size == 7
    expect writes_in(lines)[0] == "WRITE 9 2"
    expect not lines.has("ERASE 8") and not lines.has("ERASE 9")
    expect target.boot()[3].bytes == sparse_file
  })
}

test "a page with one other byte is written, and a short one of ff isn't" with scenarios {
  content = ff_bytes(63) + [0xfe] + ff_bytes(10)
  with_image(demo.image_with("files.txt", content), () => {
    var target = demo.used_board()
    lines = connect("a", edit target)
    expect lines.last() == "DONE" and writes_in(lines).size == 24
    expect writes_in(lines).last_items(3) == ["WRITE 8 0", "WRITE 11 0", "WRITE 11 1"]
    expect target.boot()[3].bytes == content and content.size == 74
  })
}

test "a section that's all ff has its blocks and its spares, and no write" with scenarios {
  with_image(demo.image_with("files.txt", ff_bytes(300)), () => {
    var target = demo.used_board()
    lines = connect("a", edit target)
    expect writes_in(lines).size == 24 and writes_for_files(lines) == []
    expect target.table_block == 12 and target.boot()[3].bytes == ff_bytes(300)
    expect demo.places_of(target)[3] == ([8, 9], [10, 11])
    for block in 8..12 {
      for page in 0..4 { expect target.page(block, page) == ff_bytes(64) }
    }
  })
}

test "an image with no page of ff has every page written" with scenarios {
  demo.serve(() => {
    var target = demo.used_board()
    lines = connect("a", edit target)
    expect lines.last() == "DONE" and writes_in(lines).size == 38
  })
}

test "a skipped page that isn't blank is a failure, and is remembered through a drop"
    with scenarios {
  with_image(demo.image_with("files.txt", sparse_file), () => {
    var target = Board { ..demo.used_board(), stuck: [(9, 3, 63)] }
    expect connect_until("a", edit target, "RETIRE 9").last_items(2) == ["WRITE 9 2", "READ 9 3"]
    close("a")
    target.stuck = []

    expect connect("a", edit target)[..2] == ["WITHDRAW", "RETIRE 9"]
    demo.expect_files_in(target, [8, 15, 10, 11])
  })
}

// The checksum of four bytes of ff is four bytes of ff too. With this name, it fills page 6 of the
// table.
const tiny_pages = `{"chip": {"blocks": 4, "pages_per_block": 16, "page_size": 4},`
  + `"sections": [{"name": "keys", "file": "files.txt"}]}`

test "a page of the table that's all ff gets no write" with scenarios {
  content = ff_bytes(4)
  with_image(folder_of([("image.json", tiny_pages), ("files.txt", content)]), () => {
    var target = Board { blocks: 4, pages_per_block: 16, page_size: 4 }
    lines = connect("a", edit target)
    expect lines.join(", ").contains("WRITE 1 5, READ 1 6, WRITE 1 7, ")
    expect lines.last() == "DONE" and target.boot()[0].bytes == content
  })
}

// ## The rest of a last block

fn expect_holds(target: Board, block: Int, pattern: Str) {
  expect List.filled_by(4, page => target.page(block, page)).join([]) == pages_like(pattern)
}

const root_and_data = `{"chip": {"blocks": 24, "pages_per_block": 4, "page_size": 64},`
  + `"sections": [{"name": "root", "file": "root.bin", "unbroken": true},`
  + `{"name": "data", "file": "data.bin"}]}`

test "a block is erased before a page is written below one that's programmed" with scenarios {
  root = pages_like("A--D AAAA")
  data = pages_like("AB")
  with_image(
    folder_of([("image.json", root_and_data), ("root.bin", root), ("data.bin", data)]),
    () => {
      var target = Board { ..demo.new_board("A"), weak: [(1, 0), (2, 0)] }
      lines = connect("a", edit target)
      expect lines_about(0, lines).filter(line => not line.starts_with("READ"))
        == ["ERASE 0", "WRITE 0 0", "WRITE 0 3", "ERASE 0", "WRITE 0 0", "WRITE 0 1"]
      expect lines.last() == "DONE" and writes_in(lines).size == 13
      expect demo.places_of(target) == [([4, 5], []), ([0], [])] and target.table_block == 3
      expect_holds(target, 0, "AB--")
    },
  )
}

test "an update to a shorter file leaves none of the longer one in its block" with scenarios {
  (older, newer, writes) = each(("A--D", "AB", 4), ("ABCD", "A", 3), ("-BCD", "-", 2))
  var target = demo.new_board("A")
  with_image(demo.image_with("files.txt", pages_like(older)), () => {
    expect connect("a", edit target).last() == "DONE"
  })

  with_image(demo.image_with("files.txt", pages_like(newer)), () => {
    lines = connect("a", edit target)
    expect_holds(target, 8, newer.pad_end(4, '-'))
    expect lines.last() == "DONE" and writes_in(lines).size == writes
    expect lines.count(line => line == "ERASE 8") == 1 and target.boot()[3].blocks == [8]

    again = connect("a", edit target)
    expect again.last() == "DONE" and writes_in(again) == []
  })
}

test "a page after a section's end that isn't blank retires its block" with scenarios {
  demo.serve(() => {
    var target = demo.board_stuck_in(4)
    expect connect("a", edit target).last() == "DONE" and target.retired == [4]
    expect demo.places_of(target)[2] == ([15, 16, 17], [18])
  })
}

test "a page after the table's end that isn't blank moves the table, and no section"
    with scenarios {
  demo.serve(() => {
    var target = demo.board_stuck_in(14), perfect = demo.new_board("B")
    target.flash[(14, 3)] = ff_bytes(63) + [0xfe]
    lines = connect("a", edit target)
    expect lines.last() == "DONE" and writes_in(lines).size == 41 and target.retired == [14]

    _ = connect("b", edit perfect)
    expect target.table_block == 15 and demo.places_of(target) == demo.places_of(perfect)
  })
}
