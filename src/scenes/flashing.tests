// Whole downloads: their commands, resuming them, and rejections.
import tasks
import server/scenarios { kill }
import /demo/board { Board }
import ../main { folder_of, start_server, with_image }
import ./demo
import ./playing { carry_on, connect, connect_until, send, writes_in }
import ./small

test "a board is flashed around its bad blocks, and the table goes last" with scenarios {
  small.serve(() => {
    var target = small.new_board([1, 3])
    expect connect("a", edit target) == [
      "WITHDRAW",
      "READ 0 0", "ERASE 0", "WRITE 0 0", "WRITE 0 1",
      "READ 2 0", "ERASE 2", "WRITE 2 0", "WRITE 2 1",
      "READ 4 0", "ERASE 4", "WRITE 4 0", "WRITE 4 1",
      "READ 5 0", "ERASE 5", "WRITE 5 0", "WRITE 5 1",
      "ERASE 6", "READ 6 0", "READ 6 1",
      "READ 7 0", "ERASE 7", "WRITE 7 0", "WRITE 7 1",
      "COMMIT 7",
      "DONE",
    ]
    small.expect_boots(target)
  })
}

test "a page that reads back wrong moves its block, and nothing else" with scenarios {
  small.serve(() => {
    var target = Board { ..small.new_board([1, 3]), weak: [(2, 1)] }
    expect connect("a", edit target)[5..15] == [
      "READ 2 0", "ERASE 2", "WRITE 2 0", "WRITE 2 1",
      "RETIRE 2",
      "READ 8 0", "ERASE 8", "WRITE 8 0", "WRITE 8 1",
      "READ 4 0",
    ]
    small.expect_boots(target)
  })
}

test "a board that had another layout doesn't boot until the new one is committed" with scenarios {
  small.serve(() => {
    var target = small.new_board()
    _ = connect("a", edit target)
    target.bad = [1]
    expect connect("a", edit target, 1) == ["WITHDRAW"]
    expect target.boot() fails :no_table
    _ = connect("a", edit target)
    small.expect_boots(target)
  })
}

test "boards that connect at once each get their own layout" with scenarios {
  small.serve(() => {
    var boards: List<Board> = [small.new_board(), small.new_board([1]), small.new_board([2, 3])]
    for i, edit target in boards { target.serial = "board-{i}" }
    simulate(only: [], () => {
      tasks.each(edit boards, (i, target) => { _ = connect("board-{i}", edit target) })
    })

    for target in boards { small.expect_boots(target) }
    expect boards.map(target => target.boot()[2].blocks) == [[1, 2], [2, 3], [4, 5]]
  })
}

// ## Resuming

test "a board that reconnects isn't sent the pages that it has" with scenarios {
  small.serve(() => {
    var target = small.new_board([1, 3])
    lines = connect("a", edit target, each(1..=25)) + connect("a", edit target)
    writes = writes_in(lines)
    expect writes.size == 10 and Set.of(writes).size == 10
    small.expect_boots(target)
  })
}

// The app moves from 1-3 to 6-8, where a layout that began with block 2 bad wouldn't put it.
test "a download resumes with its revised layout, even after a restart" with scenarios {
  small.serve(() => {
    var target = Board { ..small.new_board(), weak: [(2, 0)] }
    first = connect("a", edit target, 29)
    expect first.has("RETIRE 2") and first.last() == "READ 5 0"
    kill()
    start_server()

    expect writes_in(connect("a", edit target)) == ["WRITE 5 0", "WRITE 5 1"]
    small.expect_boots(target)
    expect target.boot()[2].blocks == [6, 7]
  })
}

// The second copy of boot goes from block 4 to 6, and then the app from 1-3 to 7-9. In the order of
// the blocks, the app would have moved first.
test "a download resumes after two failures that were out of block order" with scenarios {
  small.serve(() => {
    var target = Board { ..small.new_board(), weak: [(4, 0), (2, 0)] }
    _ = connect("a", edit target)
    expect target.retired == [4, 2]
    expect writes_in(connect("a", edit target)) == []
    expect target.boot().map(entry => entry.blocks) == [[0], [6], [7, 8]]
  })
}

// ## Rejections

test "a board that the image doesn't fit is told why, and is left as it was" with scenarios {
  (bad, verdict) = each(
    ("0", "fixed-block boot copy 1 needs block 0, which is bad"),
    ("3 6 9", "no-run app needs 3 blocks in a row, and the longest free run has 2"),
    ("1 2 3 4 5 6 7 7", "too-few-blocks the image needs 6 good blocks, and the chip has 5"),
  )
  small.serve(() => {
    expect send("a", "{small.hello}BAD {bad}\nRETIRED\n") == "REJECTED {verdict}\n"
  })
}

test "a failure that leaves no layout ends in a rejection, and no table" with scenarios {
  small.serve(() => {
    var target = Board { ..small.new_board([1, 3, 9]), weak: [(5, 0), (7, 1)] }
    expect connect("a", edit target).last_items(2)
      == ["RETIRE 7", "REJECTED no-run app needs 3 blocks in a row, and the longest free run has 2"]
    expect target.boot() fails :no_table
  })
}

test "a rejected board is rejected again, and a block may be listed twice" with scenarios {
  small.serve(() => {
    expect send("a", "{small.hello}BAD 3\nRETIRED 3 6 6 9\n")
      == "REJECTED no-run app needs 3 blocks in a row, and the longest free run has 2\n"
  })
}

test "a rejection's reason counts every block that the board has retired" with scenarios {
  (lists, verdict) = each(
    ("BAD\nRETIRED 11 10 9 8 7 6 5 4 3", "the image needs 6 good blocks, and the chip has 3"),
    ("BAD 5 6 7 8 9 10 11\nRETIRED 4", "the image needs 6 good blocks, and the chip has 4"),
  )
  small.serve(() => {
    expect send("a", "{small.hello}{lists}\n") == "REJECTED too-few-blocks {verdict}\n"
  })
}

test "a bootable board loses its table to a fatal failure, but not to a fatal greeting"
    with scenarios {
  verdict = "REJECTED fixed-block boot copy 1 needs block 1, which is bad"
  demo.serve(() => {
    var failing = demo.new_board("A"), listing = demo.new_board("B")
    expect connect("a", edit failing).last() == "DONE"
    expect connect("b", edit listing).last() == "DONE"

    _ = connect_until("a", edit failing, "READ 1 0")
    expect carry_on("a", edit failing, send("a", "FAIL 1\n")) == ["RETIRE 1", verdict]
    expect failing.retired == [1] and failing.table_block is none

    listing.bad = [1]
    expect connect("b", edit listing) == [verdict] and listing.table_block == 14
  })
}

const two_runs = `{"chip": {"blocks": 24, "pages_per_block": 4, "page_size": 64},`
  + `"sections": [{"name": "a", "file": "a.bin", "unbroken": true},`
  + `{"name": "b", "file": "a.bin", "unbroken": true}]}`

test "two runs that would each fit are rejected unless they fit together" with scenarios {
  with_image(folder_of([("image.json", two_runs), ("a.bin", "A".repeat(1_536))]), () => {
    var crowded = Board { ..demo.new_board("A"), bad: [5, 11, 23] }
    expect connect("a", edit crowded)
      == ["REJECTED crowded-runs the free runs can't hold all of these unbroken: a, b"]

    var roomy = Board { ..demo.new_board("B"), bad: [5, 12] }
    expect connect("b", edit roomy).last() == "DONE" and roomy.table_block == 0
    expect demo.places_of(roomy) == [([6, 7, 8, 9, 10, 11], []), ([13, 14, 15, 16, 17, 18], [])]
  })
}
