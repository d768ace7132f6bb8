// A simulated board, for the demo and the tests. It's written from PROTOCOL.md and uses none of the
// server's code, so that a mistake there isn't repeated here.
import codec
import crc
import cursor

pub data Board {
  serial: Text = "demo",
  blocks: Int,
  pages_per_block: Int,
  page_size: Int,
  bad: List<Int> = [],
  retired: List<Int> = [],
  weak: List<(Int, Int)> = [],  // the pages that silently garble what's written to them
  stuck: List<(Int, Int, Int)> = [],  // the block, page and byte where an erase leaves a bit 0
  flash: Map<(Int, Int), List<u8>> = Map(),  // by block and page, without the erased pages
  table_block: Int? = none,
}

// An entry of the layout table, with the bytes that the board found by following it.
pub data Entry {
  name: Text,
  copy_number: Int,
  blocks: List<Int>,
  spares: List<Int>,
  bytes: List<u8>,
}

pub type BootError = no_table | damaged_table | damaged_section(Text)

pub fn Board.greeting(self) -> Text {
  hello = "HELLO {@serial} {@blocks} {@pages_per_block} {@page_size}"
  "{hello}\nBAD{listed(@bad)}\nRETIRED{listed(@retired)}\n"
}

fn listed(blocks: [Int]) -> Text { blocks.map(block => " {block}").join("") }

// Carries out a command and returns the reply. Any other line ends the session, and gives none.
pub fn Board.answer(edit self, line: Str) -> Text? {
  match line.words().list() {
    ["WITHDRAW"] => @table_block = none
    ["COMMIT", block] => @table_block = try number_below(@blocks, block)
    ["RETIRE", block] => @retired.push(try number_below(@blocks, block))
    ["ERASE", block] => @erase(try number_below(@blocks, block))
    ["READ", block_word, page_word] => {
      (block, page) = try @place(block_word, page_word)
      return @read_back(block, page)
    }
    ["WRITE", block_word, page_word, hex] => {
      (block, page) = try @place(block_word, page_word)
      bytes = try codec.from_hex(hex)
      if bytes.size != @page_size { return none }
      @program(block, page, bytes)
      return @read_back(block, page)
    }
    else => return none
  }

  "OK"
}

fn Board.place(self, block: Str, page: Str) -> (Int, Int)? {
  (try number_below(@blocks, block), try number_below(@pages_per_block, page))
}

fn number_below(end: Int, word: Str) -> Int? {
  number = try word.parse_digits(10)
  if number < end { number } else { none }
}

pub fn Board.page(self, block: Int, page: Int) -> List<u8> {
  require 0 <= block < @blocks, 0 <= page < @pages_per_block

  if @flash.get((block, page)) is some(bytes) { copy bytes } else { List.filled(@page_size, 0xff) }
}

fn Board.read_back(self, block: Int, page: Int) -> Text { "DATA {codec.hex(@page(block, page))}" }

fn Board.erase(edit self, block: Int) {
  for page in 0..@pages_per_block { _ = @flash.swap_remove((block, page)) }
  for (stuck_block, page, at) in @stuck {
    if stuck_block != block { continue }
    var cells = @page(block, page)
    cells[at] = 0xfe
    @flash[(block, page)] = cells
  }
}

// As in real flash, a write can only clear bits.
fn Board.program(edit self, block: Int, page: Int, bytes: [u8]) {
  require bytes.size == @page_size

  var cells = @page(block, page)
  for at, byte in bytes { cells[at] &= byte }
  if @weak.has((block, page)) { cells[0] ^= 1 }
  @flash[(block, page)] = cells
}

fn Board.read_bytes(self, blocks: [Int], size: Int) -> List<u8> {
  var bytes = List<u8>()
  for block in blocks {
    for page in 0..@pages_per_block {
      if bytes.size < size { bytes.append(@page(block, page)) }
    }
  }

  bytes.truncate(size)
  bytes
}

// Follows the committed table to every copy of every section, and checks their checksums.
pub fn Board.boot(self) -> List<Entry> fails BootError {
  first = @table_block else fail :no_table
  from_first = List.filled_by(@blocks - first, at => first + at)
  size = Int(@read_bytes(from_first, 8).be32(4) else fail :damaged_table)
  bytes = @read_bytes(from_first, size)
  if not bytes.starts_with("FLT1") or not 14 <= size <= bytes.size { fail :damaged_table }
  if bytes.be32(size - 4) != crc.crc32(0, bytes[..size - 4]) { fail :damaged_table }

  var fields = cursor.new(bytes[8..size - 4]), entries = List<Entry>()
  {
    for _ in 0..fields.be16() { entries.push(@follow_entry(edit fields)) }
  } catch cursor.Error(_) {
    fail BootError.damaged_table
  }

  entries
}

fn Board.follow_entry(self, edit fields: cursor.Cursor) -> Entry {
  name_size = fields.u8()
  name = fields.bytes(name_size).utf8_lossy()
  copy_number = Int(fields.u8())
  size = Int(fields.be64())
  checksum = fields.be32()
  block_count = fields.be16()
  spare_count = fields.be16()

  var blocks = List<Int>(), spares = List<Int>()
  for _ in 0..block_count { blocks.push(fields.be16()) }
  for _ in 0..spare_count { spares.push(fields.be16()) }
  bytes = @read_bytes(blocks, size)
  if crc.crc32(0, bytes) != checksum { fail BootError.damaged_section(name) }
  Entry { name, copy_number, blocks, spares, bytes }
}
