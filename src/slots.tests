import ./manifest { Rules }
import ./placement
import ./samples { image_of, refusal, rules, section, small_chip }

// Each slot has a block of content and a spare.
const boot = Rules { ..rules("boot"), copies: 2, unbroken: true, spares: 1, slots: [0, 2, 4] }

// Returns a section of one byte for each of these.
fn tiny(all_rules: [Rules]) -> List<Section> { all_rules.map(each => section(each, 1)) }

test "a section with slots is unbroken, has no starts, and has a slot for each copy" {
  expect refusal(tiny([boot])) == "accepted"
  expect refusal(tiny([Rules { ..boot, copies: 3 }])) == "accepted"
  expect refusal(tiny([Rules { ..boot, unbroken: false }]))
    == "section boot has slots but isn't unbroken"
  expect refusal(tiny([Rules { ..boot, starts: [8] }])) == "section boot has both slots and starts"
  expect refusal(tiny([Rules { ..boot, copies: 4 }])) == "section boot has fewer slots than copies"
  expect refusal(tiny([Rules { ..boot, slots: some([]) }]))
    == "section boot has fewer slots than copies"
}

test "min_copies is from 1 to copies, and needs slots" {
  expect refusal(tiny([Rules { ..boot, min_copies: each(1, 2) }])) == "accepted"
  expect refusal(tiny([Rules { ..boot, min_copies: each(-1, 0, 3, 256) }]))
    == "section boot needs a min_copies from 1 to 2"
  expect refusal(tiny([Rules { ..rules("a"), min_copies: 1 }]))
    == "section a has min_copies but no slots"
}

test "a slot and its spares are within the chip" {
  expect refusal(tiny([Rules { ..boot, slots: [0, 14] }])) == "accepted"
  start = each(-1, 15, 16, 16_384, Int.max_value())
  expect refusal(tiny([Rules { ..boot, slots: [0, start] }]))
    == "section boot has a slot at {start} that isn't within the chip"
}

test "a slot overlaps no other slot" {
  start = each(3, 4, 5)
  expect refusal(tiny([Rules { ..boot, slots: [4, start] }]))
    == "section boot has a slot at {start} that overlaps a slot of boot"
  expect refusal(tiny([boot, Rules { ..boot, name: "loader", slots: [8, start] }]))
    == "section loader has a slot at {start} that overlaps a slot of boot"
}

test "a slot overlaps no block that a fixed start binds" {
  late = Rules { ..boot, slots: [4, 8] }
  fixed = Rules { ..rules("a"), starts: [7], spares: 1 }
  expect refusal(tiny([late, fixed])) == "accepted"

  clash = each(Rules { ..fixed, unbroken: true }, Rules { ..fixed, starts: [9] })
  expect refusal(tiny(each([late, clash], [clash, late])))
    == "section boot has a slot at 8 that overlaps a fixed start of a"
}

test "copies in slots don't count toward the limit on unbroken copies" {
  many = Rules { ..boot, copies: 20, slots: List.filled_by(20, at => 2 * at) }
  runs = Rules { ..rules("a"), copies: 16, unbroken: true, spares: 1 }
  shape = Chip { ..small_chip, blocks: 99 }
  expect image_of([section(many, 1), section(runs, 1)], shape).pieces.size == 36
}

// ## A comparison with a chip whose slots are bad

type AnyBlock = Int where 0 <= it < 24

test "the other pieces go where they would if the slots' blocks were bad" (
  failures: List<AnyBlock>,
) {
  firmware = image_of(
    [
      section(Rules { ..boot, min_copies: 1, slots: [14, 3, 5] }, 1),
      section(Rules { ..rules("kernel"), unbroken: true, spares: 1 }, 300),
      section(Rules { ..rules("files"), spares: 1 }, 256),
    ],
    Chip { ..small_chip, blocks: 24 },
  )
  is_in_slot = List.filled_by(24, block => block is 3..=6 | 14 | 15)
  var placed = placement.lay_out(firmware, List.filled(24, false))
  var twin = planner.lay_out(placed.layout.needs[3..], is_in_slot)
  expect placed.layout.places[3..] == twin.places
  for failed in failures {
    placed = placement.revise(firmware, placed, failed) catch misfit {
      expect (misfit is :too_few_slots(_, _)) == is_in_slot[failed]
      if not is_in_slot[failed] { expect planner.revise(twin, failed) fails _ }
      return
    }

    twin = planner.revise(twin, failed)
    expect placed.layout.places[3..] == twin.places
  }
}
