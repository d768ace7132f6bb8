import codec
import ./layout { Need }

test "a table has the bytes that PROTOCOL.md describes" {
  need = Need { content: 2, spares: 1 }
  pieces = [Piece { name: "os", copy_number: 1, size: 300, checksum: 0x01020304, need, blocks: [] }]
  bytes = encode(pieces, [[7, 258, 0]])

  // The last checksum is from zlib.
  fields = "464c5431 00000028 0001 02 6f73 01 000000000000012c 01020304 0002 0001 0007 0102 0000"
  expect codec.hex(bytes) == fields.replace(" ", "") + "c61438fc"
  expect bytes.size == size(pieces)
}
