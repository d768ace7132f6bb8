// The lines that a board and the server exchange. PROTOCOL.md describes them.
import ./chip { BlockCount, Chip, PageCount, PageSize }
import ./manifest { Name }

pub const max_line_size = 256

pub data Hello { serial: Name, chip: Chip }

// The board said something that the protocol doesn't allow.
pub data Violation { reason: Text }

fn parse_hello(line: [u8]) -> Hello? {
  ["HELLO", serial, blocks, pages, page_size] =
    (try line.utf8()).words().list()[..] else return none
  Hello {
    serial: try Name.of(serial),
    chip: Chip {
      blocks: try BlockCount.of(try blocks.parse_digits(10)),
      pages_per_block: try PageCount.of(try pages.parse_digits(10)),
      page_size: try PageSize.of(try page_size.parse_digits(10)),
    },
  }
}

pub fn read_hello(line: [u8]) -> Hello {
  parse_hello(line)
    else fail Violation { reason: "expected HELLO serial blocks pages-per-block page-size" }
}
