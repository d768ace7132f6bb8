// Sections whose copies go in slots. Most of these give slots to the demo's boot section.
import server/scenarios { checkpoint, close }
import /demo/board { Board }
import ../main { Folder, expect_refused, with_image }
import ./demo
import ./playing {
  carry_on, connect, connect_until, fail_first_write, lines_about, send, writes_in,
}
import ./small

// Returns the demo's image, with these fields in place of boot's `starts`.
fn demo_with_slots(fields: Str) -> Folder {
  demo.image_with("image.json", demo.image()["image.json"].replace(`"starts": [0]`, fields))
}

test "a mistake in a section's slots stops the server, which names the section" with scenarios {
  broken = demo_with_slots(
    each(
      `"slots": [0, 1, 4]`,
      `"slots": [0, 2, 23]`,
      `"slots": [0]`,
      `"slots": []`,
      `"slots": [0, 2, 99999]`,
      `"slots": [0, 2, 4], "min_copies": 0`,
      `"min_copies": 1`,
    )
  )
  expect_refused(broken, "section boot ")
}

const three_slots = `"slots": [0, 2, 4], "min_copies": 1`

fn with_slots(fields: Str, scene: fn()) { with_image(demo_with_slots(fields), scene) }

// Expects boot's copies in these slots, in order, and all the rest where a perfect chip has it.
fn expect_boot_in(target: Board, starts: [Int]) {
  copies: List<(List<Int>, List<Int>)> = starts.map(first => ([first, first + 1], []))
  expect demo.places_of(target) == copies + [([6, 7, 8], [9]), ([10, 11, 12, 13], [14, 15])]
  expect target.boot().map(entry => entry.copy_number)
    == List.filled_by(starts.size, at => at + 1) + [1, 1]
  expect target.table_block == 16
}

// With three slots of two blocks at the start of the chip, the table is in block 16.
fn expect_done_with_slots(lines: [Text], writes: Int) {
  expect lines.last_items(2) == ["COMMIT 16", "DONE"] and writes_in(lines).size == writes
}

fn expect_blanked(target: Board, block: Int, lines: [Text]) {
  expect lines_about(block, lines) == demo.blanking_of(block)
  for page in 0..4 { expect target.page(block, page).all(byte => byte == 0xff) }
}

test "copies go in the first slots, and only the first block of another is erased" with scenarios {
  with_slots(three_slots, () => {
    var target = demo.used_board()
    lines = connect("a", edit target)
    expect_done_with_slots(lines, 38)
    expect_boot_in(target, [0, 2])
    expect_blanked(target, 4, lines)
    expect lines_about(5, lines) == []
  })
}

test "a slot with a bad block is passed over" with scenarios {
  with_slots(three_slots, () => {
    var target = demo.used_board([1])
    lines = connect("a", edit target)
    expect_done_with_slots(lines, 38)
    expect_boot_in(target, [2, 4])
    expect_blanked(target, 0, lines)
  })
}

test "a copy that stays in its slot is left alone, though its number changes" with scenarios {
  hangs_up = each(false, true)
  with_slots(three_slots, () => {
    var target = demo.used_board()
    _ = connect_until("a", edit target, "COMMIT 16")
    expect send("a", "FAIL 1\n") == "RETIRE 1\n"
    if hangs_up {
      close("a")
      expect connect_until("a", edit target, "RETIRE 1") == ["WITHDRAW"]
    }

    lines = carry_on("a", edit target, "RETIRE 1")
    expect_done_with_slots(lines, 8)
    expect_boot_in(target, [2, 4])
    expect_blanked(target, 0, lines)
    if not hangs_up { expect lines_about(2, lines) + lines_about(3, lines) == [] }
  })
}

test "a board may be short of copies, and its table lists those that it has" with scenarios {
  with_slots(three_slots, () => {
    var target = demo.used_board([0, 3])
    lines = connect("a", edit target)
    expect_done_with_slots(lines, 32)
    expect_boot_in(target, [4])
    expect target.page(16, 0).be32(4) == 107
    expect_blanked(target, 2, lines)
    for block in [0, 1, 3] { expect lines_about(block, lines) == [] }
  })
}

test "a board with too few good slots is rejected, and for that before all else" with scenarios {
  verdict = "REJECTED too-few-slots boot needs 1 of its 3 slots, and can use 0"
  with_slots(three_slots, () => {
    var target = demo.used_board([0, 3])
    fail_first_write("a", edit target, 5)
    expect carry_on("a", edit target, "RETIRE 5") == ["RETIRE 5", verdict]
    expect target.boot() fails :no_table

    var dead = demo.used_board([0, 3, 5] + List.filled_by(14, at => 10 + at))
    expect connect("b", edit dead) == [verdict]
  })
}

test "too-few-blocks leaves the slots out of both counts" with scenarios {
  in_slots: List<Int> = each([], [1, 2])
  with_slots(three_slots, () => {
    var target = demo.used_board(in_slots + List.filled_by(8, at => 16 + at))
    expect connect("a", edit target) == [
      "REJECTED too-few-blocks the image needs 11 good blocks outside its slots, "
        + "and the chip has 10",
    ]
  })
}

test "slots are tried in their list's order, and min_copies is copies by default" with scenarios {
  with_slots(`"slots": [4, 0, 2]`, () => {
    var target = demo.used_board(), short = demo.used_board([0, 3])
    lines = connect("a", edit target)
    expect_done_with_slots(lines, 38)
    expect_boot_in(target, [4, 0])
    expect_blanked(target, 2, lines)
    expect connect("b", edit short)
      == ["REJECTED too-few-slots boot needs 2 of its 3 slots, and can use 1"]
  })
}

test "an empty slot's first block fails as a spare does" with scenarios {
  with_slots(three_slots, () => {
    var target = Board { ..demo.used_board(), stuck: [(4, 3, 63)] }
    lines = connect("a", edit target)
    expect lines.join(", ").contains("READ 4 3, RETIRE 4, ")
    expect lines_about(4, lines) == demo.blanking_of(4) + ["RETIRE 4"]
    expect_done_with_slots(lines, 38)
    expect_boot_in(target, [0, 2])
  })
}

test "a failure in an empty slot costs no other command" with scenarios {
  failed = each(4, 5)
  with_slots(three_slots, () => {
    var target = demo.used_board()
    _ = connect_until("a", edit target, "COMMIT 16")
    expect carry_on("a", edit target, send("a", "FAIL {failed}\n"))
      == ["RETIRE {failed}", "COMMIT 16", "DONE"]
  })
}

test "the log says if a bootable board is short of copies" with scenarios {
  with_slots(three_slots, () => {
    since = checkpoint()
    var whole = demo.used_board(), short = demo.used_board([0, 3])
    _ = connect("a", edit whole)
    expect since.was_logged("board b7 is bootable") and not since.was_logged("is bootable,")
    _ = connect("b", edit short)
    expect since.was_logged("board b7 is bootable, with 1 of 2 copies of boot")
  })
}

const three_with_slots = `{"chip": {"blocks": 12, "pages_per_block": 2, "page_size": 64},`
  + `"sections": [{"name": "boot", "file": "boot.bin", "unbroken": true,`
  + `"copies": 2, "min_copies": 1, "slots": [10, 11]},`
  + `{"name": "keys", "file": "boot.bin", "unbroken": true, "slots": [3, 4]},`
  + `{"name": "loader", "file": "boot.bin", "unbroken": true,`
  + `"copies": 3, "min_copies": 2, "slots": [0, 1, 2]}]}`

test "sections that are short of copies or slots come in the image's order" with scenarios {
  with_image(small.image(three_with_slots), () => {
    since = checkpoint()
    var target = small.new_board([1, 3, 10])
    expect connect("a", edit target).last() == "DONE"
    expect since.was_logged("is bootable, with 1 of 2 copies of boot, 2 of 3 copies of loader")
    expect send("b", "{small.hello}BAD 0 1\nRETIRED\n")
      == "REJECTED too-few-slots loader needs 2 of its 3 slots, and can use 1\n"
    expect send("c", "{small.hello}BAD\nRETIRED 5 6 7 8 9 0 1 10 11\n")
      == "REJECTED too-few-slots boot needs 1 of its 2 slots, and can use 0\n"
  })
}
