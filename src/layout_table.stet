// The layout table, which tells a board where each piece is. PROTOCOL.md gives its format.
import crc
import ./chip { Block }
import ./image { Piece }

const magic = "FLT1"
const frame_size = 14  // the magic, the length, the count and the checksum
const entry_size = 18  // without its name and its blocks

// The table as PROTOCOL.md gives it. `places` has the blocks of each piece.
pub spec fn table_bytes(pieces: [Piece], places: [List<Block>]) -> [u8] {
  entries = entries_bytes(pieces, places)
  body = "FLT1".bytes
    + big_endian_bytes(4 + 4 + 2 + entries.size + 4, 4)
    + big_endian_bytes(pieces.size, 2)
    + entries
  body + big_endian_bytes(Int(crc.crc32_of(0, body)), 4)
}

spec fn entries_bytes(pieces: [Piece], places: [List<Block>]) -> [u8] {
  piece = pieces.last() else return []
  at = pieces.size - 1
  entries_bytes(pieces[..at], places) + entry_bytes(piece, places.get(at) else [])
}

spec fn entry_bytes(piece: Piece, blocks: [Block]) -> [u8] {
  big_endian_bytes(piece.name.size, 1)
    + piece.name.bytes
    + [piece.copy_number]
    + big_endian_bytes(piece.size, 8)
    + big_endian_bytes(Int(piece.checksum), 4)
    + big_endian_bytes(piece.need.content, 2)
    + big_endian_bytes(piece.need.spares, 2)
    + blocks.flat_map(block => big_endian_bytes(block, 2))
}

// The size doesn't depend on where the pieces go, so the table can be laid out along with them.
pub spec fn table_size(pieces: [Piece]) -> Int {
  14 + pieces.sum(piece => 18 + piece.name.size + 2 * (piece.need.content + piece.need.spares))
}

pub fn size(pieces: [Piece]) -> Size {
  claim result == table_size(pieces)

  frame_size + pieces.sum(piece => entry_size + piece.name.size + 2 * piece.need.size())
}

// `places` has the blocks of each piece.
pub fn encode(pieces: [Piece], places: [List<Block>]) -> List<u8> {
  require places.size == pieces.size
  proved require every at, piece in pieces { places[at].size == piece.need.size() }
  proved require pieces.size <= chip.max_blocks
  claim never panics
  claim result == table_bytes(pieces, places)
  claim result.size == table_size(pieces)

  var bytes = copy magic.bytes
  bytes.put_be32(u32(size(pieces)))
  bytes.put_be16(u16(pieces.size))
  spec header = bytes
  for at, piece in pieces {
    invariant bytes == header + entries_bytes(pieces[..at], places)
    invariant bytes.size + 4 == table_size(pieces[..at])

    put_entry(edit bytes, piece, places[at])
  }

  bytes.put_be32(crc.crc32(0, bytes))
  bytes
}

fn put_entry(edit bytes: List<u8>, piece: Piece, blocks: [Block]) {
  claim never panics
  claim bytes == old bytes + entry_bytes(piece, blocks)
  claim bytes.size == old bytes.size + entry_size + piece.name.size + 2 * blocks.size

  bytes.push(u8(piece.name.size))
  bytes.extend(piece.name)
  bytes.push(piece.copy_number)
  bytes.put_be64(u64(piece.size))
  bytes.put_be32(piece.checksum)
  bytes.put_be16(u16(piece.need.content))
  bytes.put_be16(u16(piece.need.spares))
  for block in blocks { bytes.put_be16(u16(block)) }
}
