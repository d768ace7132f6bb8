import ./manifest { Rules, Section }
import ./samples { image_of, rules, sample_sections, section }

fn explanation(sections: [Section], bad: [Int]) -> Text {
  firmware = image_of(sections)
  _ = placement.lay_out(firmware, List.filled_by(16, block => bad.has(block))) catch misfit {
    return explain_misfit(firmware, misfit)
  }

  "it fits"
}

test "a misfit is explained in the image's own names" {
  sample = sample_sections()
  expect explanation(sample, [0]) == "boot copy 1 needs block 0, which is bad"
  expect explanation(sample, [4, 8, 12])
    == "kernel needs 4 blocks in a row, and the longest free run has 3"
  expect explanation(sample, [8, 9, 10, 11, 12, 13, 14, 15])
    == "the image needs 10 good blocks, and the chip has 8"

  twins = [section(Rules { ..rules("a"), copies: 2, unbroken: true }, 640)]
  expect explanation(twins, [6, 11])
    == "the free runs can't hold all of these unbroken: a copy 1, a copy 2"
}

test "a table of several blocks needs a run of its own" {
  many = [section(Rules { ..rules("a"), copies: 6 }, 1)]
  expect explanation(many, [1, 3, 5, 7, 9, 11, 13, 15])
    == "the layout table needs 2 blocks in a row, and the longest free run has 1"
}
