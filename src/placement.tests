import ./samples { image_of, sample_sections }

test "the table is a last piece, and says where the others are" {
  firmware = image_of(sample_sections())
  placed = lay_out(firmware, List.filled(16, false))
  expect placed.layout.places == [[0], [5], [1, 2, 3, 4], [6, 7, 8], [9]]

  filled = contents(firmware, placed)
  expect filled.map(blocks => blocks.size) == [1, 1, 4, 3, 1]
  expect filled[4][0].value.join([])
    .starts_with(layout_table.encode(firmware.pieces, placed.layout.places[..4], [1, 2, 1, 1]))
}
