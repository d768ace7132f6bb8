// The layout table, which tells a board where each piece is. PROTOCOL.md gives its format.
import crc
import ./chip { Block }
import ./image { Piece }
import ./manifest { Name }
import ./slots { Quota }

const magic = "FLT1"
const frame_size = 14  // the magic, the length, the count and the checksum

// The table as PROTOCOL.md gives it. `places` has the blocks of each piece, and `numbers` says
// which copy it holds. A piece that holds none has no entry.
pub spec fn table_bytes(pieces: [Piece], places: [List<Block>], numbers: [u8?]) -> [u8] {
  entries = entries_bytes(pieces, places, numbers)
  body = "FLT1".bytes
    + big_endian_bytes(4 + 4 + 2 + entries.size + 4, 4)
    + big_endian_bytes(numbers.count(number => number is not none), 2)
    + entries
  body + big_endian_bytes(Int(crc.crc32_of(0, body)), 4)
}

spec fn entries_bytes(pieces: [Piece], places: [List<Block>], numbers: [u8?]) -> [u8] {
  piece = pieces.last() else return []
  at = pieces.size - 1
  earlier = entries_bytes(pieces[..at], places, numbers)
  some(some(number)) = numbers.get(at) else return earlier
  earlier + entry_bytes(piece, places.get(at) else [], number)
}

spec fn entry_bytes(piece: Piece, blocks: [Block], number: u8) -> [u8] {
  big_endian_bytes(piece.name.size, 1)
    + piece.name.bytes
    + [number]
    + big_endian_bytes(piece.size, 8)
    + big_endian_bytes(Int(piece.checksum), 4)
    + big_endian_bytes(piece.need.content, 2)
    + big_endian_bytes(piece.need.spares, 2)
    + blocks.flat_map(block => big_endian_bytes(block, 2))
}

pub spec fn table_size(pieces: [Piece], numbers: [u8?]) -> Int {
  claim 14 <= result <= 14 + pieces.size * (1 << 17)

  piece = pieces.last() else return 14
  at = pieces.size - 1
  entry = 18 + piece.name.size + 2 * (piece.need.content + piece.need.spares)
  table_size(pieces[..at], numbers) + if numbers.get(at) is some(some(_)) { entry } else { 0 }
}

// The size of a table that lists every copy.
pub spec fn full_table_size(pieces: [Piece], quotas: [Quota]) -> Int {
  14
    + pieces.sum(piece => fixed_entry_size(piece))
    + quotas.sum(quota => quota.copies * entry_size(quota.name, quota.length))
}

pub proof fn entries_take_room(pieces: [Piece], quotas: [Quota]) {
  claim full_table_size(pieces, quotas)
    >= 14 + pieces.size - pieces.count(piece => piece.role is :slot(_))

  if pieces.size > 0 { entries_take_room(pieces[..pieces.size - 1], quotas) }
}

// This doesn't depend on the board, so the table can be laid out along with the pieces.
pub fn full_size(pieces: [Piece], quotas: [Quota]) -> Size {
  claim result == full_table_size(pieces, quotas)

  frame_size
    + pieces.sum(piece => fixed_entry_size(piece))
    + quotas.sum(quota => quota.copies * entry_size(quota.name, quota.length))
}

// The entries of copies in slots are counted by their quotas.
fn fixed_entry_size(piece: Piece) -> Int {
  if piece.role is :slot(_) { 0 } else { entry_size(piece.name, piece.need.size()) }
}

// `blocks` counts the spares too.
pub fn entry_size(name: Name, blocks: Size) -> Int { 18 + name.size + 2 * blocks }

fn size(pieces: [Piece], numbers: [u8?]) -> Int {
  proved require numbers.size == pieces.size <= chip.max_blocks
  claim never panics
  claim result == table_size(pieces, numbers)

  var total = frame_size
  for at, piece in pieces {
    if numbers[at] is not none { total += entry_size(piece.name, piece.need.size()) }
  }

  total
}

pub fn encode(pieces: [Piece], places: [List<Block>], numbers: [u8?]) -> List<u8> {
  require places.size == numbers.size == pieces.size
  proved require every at, piece in pieces { places[at].size == piece.need.size() }
  proved require pieces.size <= chip.max_blocks
  claim never panics
  claim result == table_bytes(pieces, places, numbers)
  claim result.size == table_size(pieces, numbers)

  var bytes = copy magic.bytes
  bytes.put_be32(u32(size(pieces, numbers)))
  bytes.put_be16(u16(numbers.count(number => number is not none)))
  spec header = bytes
  for at, piece in pieces {
    invariant bytes == header + entries_bytes(pieces[..at], places, numbers)
    invariant bytes.size + 4 == table_size(pieces[..at], numbers)

    if numbers[at] is some(number) { put_entry(edit bytes, piece, places[at], number) }
  }

  bytes.put_be32(crc.crc32(0, bytes))
  bytes
}

fn put_entry(edit bytes: List<u8>, piece: Piece, blocks: [Block], number: u8) {
  claim never panics
  claim bytes == old bytes + entry_bytes(piece, blocks, number)
  claim bytes.size == old bytes.size + entry_size(piece.name, blocks.size)

  bytes.push(u8(piece.name.size))
  bytes.extend(piece.name)
  bytes.push(number)
  bytes.put_be64(u64(piece.size))
  bytes.put_be32(piece.checksum)
  bytes.put_be16(u16(piece.need.content))
  bytes.put_be16(u16(piece.need.spares))
  for block in blocks { bytes.put_be16(u16(block)) }
}
