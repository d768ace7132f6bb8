// A slot is a run of blocks where the boot ROM looks for a copy of a section. Each slot is a piece
// with a fixed start, whether or not it holds a copy, so the planner puts nothing else there.
part proofs/slots

import ./chip { Chip }
import ./image { Piece }
import ./layout_table { entry_size }
import ./manifest { Copies, InvalidImage, Manifest, Name, Section }
import ./planner { Misfit }

// What a section with slots asks of a board.
pub data Quota {
  name: Name,
  slots: Size,
  length: Size,  // of each slot, in blocks
  copies: Copies,
  min_copies: Copies,
} where min_copies <= copies and length <= chip.max_blocks

// ## In the image

// The section's own rules for slots are as README.md asks.
pub spec fn is_valid(section: Section, shape: Chip) -> Bool {
  rules = section.rules
  starts = rules.slots else return rules.min_copies is none
  rules.unbroken
    and rules.starts.size == 0
    and 1 <= (rules.min_copies else rules.copies) <= rules.copies <= starts.size
    and every start in starts { 0 <= start <= shape.blocks - run_length(section, shape) }
}

// Fails unless every section's `slots` and `min_copies` are valid.
pub fn check(manifest: Manifest) fails InvalidImage {
  claim if succeeds {
    every section in manifest.sections { is_valid(section, manifest.chip) }
  }

  for section in manifest.sections { check_section(section, manifest.chip) }
  check_overlaps(manifest.sections, manifest.chip)
}

// Returns none if the section has no slots.
pub fn quota_of(section: Section, shape: Chip) -> Quota? {
  rules = section.rules
  Quota {
    name: rules.name,
    slots: (try rules.slots).size,
    length: run_length(section, shape),
    copies: rules.copies,
    min_copies: rules.min_copies else rules.copies,
  }
}

// Returns how many blocks one copy and its spares fill.
fn run_length(section: Section, shape: Chip) -> Int {
  shape.blocks_for(section.content.size) + section.rules.spares
}

fn invalid(section: Section, problem: LogLine) -> InvalidImage {
  InvalidImage { reason: "section {section.rules.name} {problem}" }
}

fn check_section(section: Section, shape: Chip) fails InvalidImage {
  claim succeeds == is_valid(section, shape)

  rules = section.rules
  starts = rules.slots else {
    if rules.min_copies is not none { fail invalid(section, "has min_copies but no slots") }
    return
  }

  if not rules.unbroken { fail invalid(section, "has slots but isn't unbroken") }
  if not rules.starts.is_empty() { fail invalid(section, "has both slots and starts") }
  if starts.size < rules.copies { fail invalid(section, "has fewer slots than copies") }
  if rules.min_copies is some(fewest) and not 1 <= fewest <= rules.copies {
    fail invalid(section, "needs a min_copies from 1 to {rules.copies}")
  }

  for start in starts {
    if not 0 <= start <= shape.blocks - run_length(section, shape) {
      fail invalid(section, "has a slot at {start} that isn't within the chip")
    }
  }
}

fn check_overlaps(sections: [Section], shape: Chip) fails InvalidImage {
  // For each block, the section that has a slot there, or a fixed start that binds it.
  var owners = List<Size?>.filled(shape.blocks, none)
  for at, section in sections {
    length = if section.rules.unbroken { run_length(section, shape) } else { 1 }
    for start in section.rules.starts {
      // The planner reports fixed starts that pass the chip's end or overlap each other.
      for block in start..min(start + length, shape.blocks) { owners[block] = at }
    }
  }

  for at, section in sections {
    starts = section.rules.slots else continue
    for start in starts {
      for block in start..start + run_length(section, shape) {
        if owners[block] is some(owner) {
          other = sections[owner].rules
          what: LogLine = if other.slots is none { "a fixed start" } else { "a slot" }
          fail invalid(section, "has a slot at {start} that overlaps {what} of {other.name}")
        }

        owners[block] = at
      }
    }
  }
}

// ## On a board

// Each slot is a run within the chip, and has its quota's name and length.
pub spec fn are_slots_sound(pieces: [Piece], quotas: [Quota], block_count: Int) -> Bool {
  every piece in pieces {
    if piece.role is :slot(at) {
      at < quotas.size
        and piece.name == quotas[at].name
        and piece.need.size() == quotas[at].length
        and piece.need.is_unbroken
        and piece.need.start is some(start)
        and start + piece.need.size() <= block_count
    }
  }
}

pub spec fn is_good_slot(piece: Piece, quota: Int, is_bad: [Bool]) -> Bool {
  piece.role is :slot(own)
    and own == quota
    and piece.need.start is some(start)
    and every block in start..start + piece.need.size() { is_bad.get(block) == false }
}

pub spec fn good_slots(pieces: [Piece], quota: Int, is_bad: [Bool]) -> Int {
  pieces.count(piece => is_good_slot(piece, quota, is_bad))
}

pub spec fn has_enough_slots(pieces: [Piece], quotas: [Quota], is_bad: [Bool]) -> Bool {
  every at, quota in quotas { good_slots(pieces, at, is_bad) >= quota.min_copies }
}

// This is the first section with too few good slots, and it has `good` of them.
pub spec fn is_first_short(
  pieces: [Piece],
  quotas: [Quota],
  is_bad: [Bool],
  quota: Size,
  good: Int,
) -> Bool {
  quota < quotas.size
    and good == good_slots(pieces, quota, is_bad) < quotas[quota].min_copies
    and has_enough_slots(pieces, quotas[..quota], is_bad)
}

// A good slot has the next copy, unless the good slots before it have them all.
pub spec fn are_numbered(pieces: [Piece], quotas: [Quota], is_bad: [Bool], numbers: [u8?]) -> Bool {
  opaque
  numbers.size == pieces.size
    and every at, number in numbers { is_number_of(pieces, quotas, is_bad, at, number) }
}

spec fn is_number_of(
  pieces: [Piece],
  quotas: [Quota],
  is_bad: [Bool],
  at: Int,
  number: u8?,
) -> Bool {
  piece = pieces.get(at) else return false
  match piece.role {
    :numbered(own) => number == own
    :slot(quota) => {
      earlier = good_slots(pieces[..at], quota, is_bad)
      if is_good_slot(piece, quota, is_bad)
          and quota < quotas.size
          and earlier < quotas[quota].copies {
        number is some(given) and given == earlier + 1
      } else {
        number is none
      }
    }
  }
}

// How many of a section's slots hold a copy.
pub spec fn copies_held(pieces: [Piece], numbers: [u8?], quota: Int) -> Int {
  claim result >= 0

  piece = pieces.last() else return 0
  last = pieces.size - 1
  is_held = piece.role is :slot(own) and own == quota and numbers.get(last) is some(some(_))
  copies_held(pieces[..last], numbers, quota) + Int(is_held)
}

pub spec fn is_in_slot(pieces: [Piece], block: Int) -> Bool {
  any piece in pieces { has_block(piece, block) }
}

// Marks the bad blocks that aren't in a slot.
pub spec fn outside_slots(pieces: [Piece], is_bad: [Bool]) -> [Bool] {
  opaque

  claim result.size == is_bad.size
  claim every block, bad in result { bad == (is_bad[block] and not is_in_slot(pieces, block)) }

  range_list(0, is_bad.size)
    .map(block => is_bad.get(block) == true and not is_in_slot(pieces, block))
}

// Whether the piece is a slot that has this block.
pub fn has_block(piece: Piece, block: Int) -> Bool {
  piece.role is :slot(_)
    and piece.need.start is some(start)
    and start <= block < start + piece.need.size()
}

// Returns the bad blocks that the planner has to avoid, which are those outside the slots.
pub fn bad_outside(pieces: [Piece], is_bad: [Bool]) -> List<Bool> {
  proved require every piece in pieces {
    if piece.role is :slot(_) and piece.need.start is some(start) {
      start + piece.need.size() <= is_bad.size
    }
  }

  claim never panics
  claim result == outside_slots(pieces, is_bad)

  var outside = copy is_bad
  for piece in pieces {
    if piece.role is :slot(_) and piece.need.start is some(start) {
      for block in start..start + piece.need.size() { outside[block] = false }
    }
  }

  outside
}

fn is_good(slot: Piece, is_bad: [Bool]) -> Bool {
  proved require slot.need.start is some(first) and first + slot.need.size() <= is_bad.size
  claim never panics
  claim if slot.role is :slot(quota) { result == is_good_slot(slot, quota, is_bad) }

  slot.need.start is some(start) and not is_bad[start..start + slot.need.size()].has(true)
}

// Returns which copy each piece holds. A section's copies go in the first of its good slots.
pub fn number_copies(pieces: [Piece], quotas: [Quota], is_bad: [Bool]) -> List<u8?> fails Misfit {
  proved require are_slots_sound(pieces, quotas, is_bad.size)
  claim never panics
  claim if succeeds {
    result.size == pieces.size
      and are_numbered(pieces, quotas, is_bad, result)
      and has_enough_slots(pieces, quotas, is_bad)
  }

  claim if fails misfit {
    misfit is :too_few_slots(quota, good) and is_first_short(pieces, quotas, is_bad, quota, good)
  }

  var numbers = List<u8?>(), filled = List<u8>.filled(quotas.size, 0)
  for at, piece in pieces {
    invariant every quota, count in filled {
      count == min(good_slots(pieces[..at], quota, is_bad), quotas[quota].copies)
    }

    match piece.role {
      :numbered(number) => numbers.push(number)
      :slot(quota) if filled[quota] < quotas[quota].copies and is_good(piece, is_bad) => {
        filled[quota] += 1
        numbers.push(filled[quota])
      }
      :slot(_) => numbers.push(none)
    }
  }

  for quota, count in filled {
    if count < quotas[quota].min_copies { fail :too_few_slots(quota, count) }
  }

  numbers
}
