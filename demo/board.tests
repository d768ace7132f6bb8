fn new_board() -> Board {
  Board { blocks: 4, pages_per_block: 1, page_size: 64, bad: [1] }
}

fn write(edit board: Board, block: Int, take bytes: List<u8>) {
  bytes.grow_to(64, 0xff)
  _ = board.answer("WRITE {block} 0 {codec.hex(bytes)}")
}

// The table is in block 3. It lists "hi" in block 2, with block 0 as its spare.
fn flashed_board() -> Board {
  fields = "464c5431 00000026 0001 02 6f73 01 0000000000000002 d8932aac 0001 0001 0002 0000"
  var bytes = codec.from_hex(fields.replace(" ", "")) else panic("not hex")
  bytes.put_be32(crc.crc32(0, bytes))

  var board = new_board()
  write(edit board, 2, copy "hi".bytes)
  write(edit board, 3, bytes)
  _ = board.answer("COMMIT 3")
  board
}

expect new_board().greeting() == "HELLO demo 4 1 64\nBAD 1\nRETIRED\n"

test "a write only clears bits, and an erase sets them again" {
  var board = Board { blocks: 1, pages_per_block: 1, page_size: 1 }
  expect board.answer("WRITE 0 0 3c") == "DATA 3c"
  expect board.answer("WRITE 0 0 0f") == "DATA 0c"
  expect board.answer("ERASE 0") == "OK"
  expect board.answer("READ 0 0") == "DATA ff"
  expect board.answer("DONE") is none
}

test "a board boots by following its table" {
  expect flashed_board().boot()
    == [Entry { name: "os", copy_number: 1, blocks: [2], spares: [0], bytes: copy "hi".bytes }]
}

test "it doesn't boot without its table or its content" {
  (command, error) = each(
    ("WITHDRAW", BootError.no_table),
    ("ERASE 3", BootError.damaged_table),
    ("ERASE 2", BootError.damaged_section("os")),
  )
  var board = flashed_board()
  _ = board.answer(command)
  _ = board.boot() catch e {
    expect e == error
    return
  }

  panic("it booted")
}

test "a damaged command ends the session" {
  var target = Board { blocks: 4, pages_per_block: 2, page_size: 1 }
  expect target.answer(each("READ 2 5", "WRITE 0 3 40", "WRITE 1 1 b", "ERASE x")) is none
}

type Verb = read | write | erase | retire | commit
type Word = Int where -1 <= it <= 11
type Words = List<Word> where it.size <= 3

test "a command is either carried out on the chip, or changes nothing" (verb: Verb, words: Words) {
  blank = Board { blocks: 4, pages_per_block: 2, page_size: 1 }
  var target = copy blank
  if target.answer("{verb.name.upper_ascii()}{listed(words.map(word => Int(word)))}") is none {
    expect target == blank
  } else {
    expect 0 <= words[0] < 4 and words.get(1) is none | some(0 | 1)
  }
}
