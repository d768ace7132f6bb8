// Checking that each spare is blank, and replacing one that isn't.
import server/scenarios { close }
import /demo/board { Board }
import ./demo
import ./playing { connect, connect_until, lines_about, writes_in }

test "each page of each spare is read once, between its erase and the commit" with scenarios {
  demo.serve(() => {
    var target = demo.new_board("A")
    lines = connect("a", edit target)
    expect lines.last_items(2) == ["COMMIT 14", "DONE"] and writes_in(lines).size == 38
    demo.expect_files_in(target, [8, 9, 10, 11])
    for spare in [5, 12, 13] { expect lines_about(spare, lines) == demo.blanking_of(spare) }
  })
}

test "a spare with a stuck bit is replaced, and the other isn't checked again" with scenarios {
  demo.serve(() => {
    var target = demo.board_stuck_in(13)
    lines = connect("a", edit target)
    expect lines.join(", ").contains("READ 13 3, RETIRE 13, ")
    expect lines.last() == "DONE" and writes_in(lines).size == 38
    demo.expect_files_in(target, [8, 9, 10, 11], [12, 15])
    for spare in [12, 15] { expect lines_about(spare, lines) == demo.blanking_of(spare) }
  })
}

test "an unbroken section's spare with a stuck bit moves the section" with scenarios {
  demo.serve(() => {
    var target = demo.board_stuck_in(5)
    lines = connect("a", edit target)
    expect lines.last() == "DONE" and target.retired == [5] and writes_in(lines).size <= 49
    expect demo.places_of(target)
      == [([0, 1], []), ([6, 7], []), ([15, 16, 17], [18]), ([8, 9, 10, 11], [12, 13])]
    expect target.table_block == 14
  })
}

test "a spare with a stuck bit rejects a board that has no block left" with scenarios {
  demo.serve(() => {
    var target = Board { ..demo.board_stuck_in(12), bad: List.filled_by(9, at => 15 + at) }
    lines = connect("a", edit target)
    expect target.retired == [12] and not lines.any(line => line.starts_with("COMMIT"))
    expect lines.last()
      == "REJECTED too-few-blocks the image needs 15 good blocks, and the chip has 14"
  })
}

test "a spare's failure is remembered through a drop too" with scenarios {
  demo.serve(() => {
    var target = demo.board_stuck_in(13)
    expect connect_until("a", edit target, "RETIRE 13").last() == "READ 13 3"
    close("a")
    target.stuck = []

    expect connect("a", edit target)[..2] == ["WITHDRAW", "RETIRE 13"]
    demo.expect_files_in(target, [8, 9, 10, 11], [12, 15])
  })
}
