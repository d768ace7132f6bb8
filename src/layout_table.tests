import codec
import ./layout { Need }

fn sample() -> Piece {
  need = Need { content: 2, spares: 1 }
  Piece { name: "os", role: :numbered(1), size: 300, checksum: 0x01020304, need, blocks: [] }
}

test "a table has the bytes that PROTOCOL.md describes" {
  bytes = encode([sample()], [[7, 258, 0]], [1])

  // The last checksum is from zlib.
  fields = "464c5431 00000028 0001 02 6f73 01 000000000000012c 01020304 0002 0001 0007 0102 0000"
  expect codec.hex(bytes) == fields.replace(" ", "") + "c61438fc"
  expect bytes.size == size([sample()], [1])
}

test "a piece that holds no copy has no entry" {
  expect encode([sample(), sample()], [[1, 2, 3], [4, 5, 6]], [none, 1])
    == encode([sample()], [[4, 5, 6]], [1])
}
