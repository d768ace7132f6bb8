// The lines that a board and the server exchange. PROTOCOL.md describes them.
import codec
import ./chip { Block, BlockCount, Chip, PageCount, PageSize }
import ./download { Command, Reply }
import ./manifest { Name }

// This is room for a list of every block, and for the largest page.
pub const max_line_size = 128 << 10

pub data Hello {
  serial: Name,
  chip: Chip?,  // none if it's larger than any image can be for
}

// The board said something that the protocol doesn't allow.
pub data Violation { reason: Text }

// ## From the board

fn parse_hello(line: [u8]) -> Hello? {
  ["HELLO", serial, blocks, pages, page_size] =
    (try line.utf8()).words().list()[..] else return none
  Hello {
    serial: try Name.of(serial),
    chip: chip_of(try parse_count(blocks), try parse_count(pages), try parse_count(page_size)),
  }
}

fn parse_count(word: Str) -> Int? {
  count = try word.parse_digits(10)
  if count > 0 { count } else { none }
}

fn chip_of(blocks: Int, pages: Int, page_size: Int) -> Chip? {
  Chip {
    blocks: try BlockCount.of(blocks),
    pages_per_block: try PageCount.of(pages),
    page_size: try PageSize.of(page_size),
  }
}

pub fn read_hello(line: [u8]) -> Hello {
  parse_hello(line)
    else fail Violation { reason: "expected HELLO serial blocks pages-per-block page-size" }
}

fn read_block(word: [u8], shape: Chip) -> Block {
  if word.parse_digits(10) is some(block) and block < shape.blocks { return Block(block) }
  fail Violation { reason: "a block is a number from 0 to {shape.blocks - 1}" }
}

// Reads a line such as `BAD 3 17`.
pub fn read_blocks(keyword: Str, line: [u8], shape: Chip) -> List<Block> {
  words = line.words().list()
  if words.is_empty() or words[0] != keyword.bytes {
    fail Violation { reason: "expected {keyword} and a list of blocks" }
  }

  words[1..].map(word => read_block(word, shape))
}

pub fn read_reply(line: [u8], shape: Chip) -> Reply {
  match line.words().list() {
    ["OK"] => :ok
    ["FAIL", block] => :failed(read_block(block, shape))
    ["DATA", hex] => {
      if codec.from_hex(hex) is some(page) and page.size == shape.page_size { return :data(page) }
      fail Violation { reason: "a page is {shape.page_size} bytes in hex" }
    }
    else => fail Violation { reason: "expected OK, DATA page or FAIL block" }
  }
}

// ## To the board

pub fn command_line(command: Command) -> Text {
  match command {
    :withdraw => "WITHDRAW\n"
    :read(block, page) => "READ {block} {page}\n"
    :erase(block) => "ERASE {block}\n"
    :write(block, page, bytes) => "WRITE {block} {page} {codec.hex(bytes)}\n"
    :retire(block) => "RETIRE {block}\n"
    :commit(block) => "COMMIT {block}\n"
  }
}
