// The layout table, which tells a board where each piece is. PROTOCOL.md gives its format.
import crc
import ./chip { Block }
import ./image { Piece }

const magic = "FLT1"
const frame_size = 14  // the magic, the length, the count and the checksum
const entry_size = 18  // without its name and its blocks

// The size doesn't depend on where the pieces go, so the table can be laid out along with them.
pub fn size(pieces: [Piece]) -> Size {
  frame_size + pieces.sum(piece => entry_size + piece.name.size + 2 * piece.need.size())
}

// `places` has the blocks of each piece.
pub fn encode(pieces: [Piece], places: [List<Block>]) -> List<u8> {
  require places.size == pieces.size

  var bytes = copy magic.bytes
  bytes.put_be32(u32(size(pieces)))
  bytes.put_be16(u16(pieces.size))
  for at, piece in pieces {
    bytes.push(u8(piece.name.size))
    bytes.extend(piece.name)
    bytes.push(piece.copy_number)
    bytes.put_be64(u64(piece.size))
    bytes.put_be32(piece.checksum)
    bytes.put_be16(u16(piece.need.content))
    bytes.put_be16(u16(piece.need.spares))
    for block in places[at] { bytes.put_be16(u16(block)) }
  }

  bytes.put_be32(crc.crc32(0, bytes))
  bytes
}
