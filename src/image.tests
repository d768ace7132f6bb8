import ./manifest { Rules }
import ./samples { image_of, refusal, rules, sample_sections, section, small_chip }

test "each copy is a piece, and only the first ones have fixed starts" {
  pieces = image_of(sample_sections()).pieces
  expect pieces.map(piece => piece.name) == ["boot", "boot", "kernel", "files"]
  expect pieces.map(piece => piece.role) == [:numbered(1), :numbered(2), :numbered(1), :numbered(1)]
  expect pieces.map(piece => piece.need) == [
    Need { content: 1, start: 0 },
    Need { content: 1 },
    Need { content: 3, spares: 1, is_unbroken: true },
    Need { content: 2, spares: 1 },
  ]
}

test "bytes are cut into blocks, and the last page is filled up" {
  blocks = cut([1, 2, 3, 4, 5], Chip { blocks: 9, pages_per_block: 2, page_size: 2 })
  expect blocks.map(pages => copy pages.value) == [[[1, 2], [3, 4]], [[5, 255]]]
}

test "an image that no board could take is refused" {
  a = rules("a")
  expect refusal([]) == "the image has no sections"
  expect refusal([section(a, 0)]) == "section a is empty"
  expect refusal([section(a, 1), section(a, 2)]) == "two sections are named a"
  expect refusal([section(a, 2049)]) == "section a is larger than the chip"
  expect refusal([section(Rules { ..a, starts: [0, 1] }, 1)])
    == "section a has more starts than copies"
  expect refusal([section(Rules { ..a, copies: 2, starts: [3, 3] }, 1)])
    .contains("a copy 2 needs block 3, which another fixed section needs too")
  expect refusal([section(Rules { ..a, spares: 2000 }, 1)])
    == "the layout table is larger than the chip"
  expect refusal([section(Rules { ..a, starts: [16] }, 1)])
    .contains("a needs block 16, which is past the end of the chip")
}

test "an image may have 16 runs with no fixed start" {
  runs = Rules { ..rules("a"), copies: 16, unbroken: true, spares: 1 }
  shape = Chip { ..small_chip, blocks: 99 }
  expect refusal([section(runs, 1)], shape) == "accepted"
  expect refusal([section(Rules { ..runs, copies: 17 }, 1)], shape)
    == "more than 16 copies are unbroken and have no fixed start"
}
