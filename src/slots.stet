// A slot is a run of blocks where the boot ROM looks for a copy of a section. Each slot is a piece
// with a fixed start, whether or not it holds a copy, so the planner puts nothing else there.
import ./chip { Chip }
import ./image { Piece }
import ./manifest { Copies, InvalidImage, Manifest, Name, Section }
import ./planner { Misfit }

// What a section with slots asks of a board.
pub data Quota {
  name: Name,
  slots: Size,
  length: Size,  // of each slot, in blocks
  copies: Copies,
  min_copies: Copies,
}

// ## In the image

// Fails unless every section's `slots` and `min_copies` are valid.
pub fn check(manifest: Manifest) fails InvalidImage {
  for section in manifest.sections { check_section(section, manifest.chip) }
  check_overlaps(manifest.sections, manifest.chip)
}

// Returns none if the section has no slots.
pub fn quota_of(section: Section, shape: Chip) -> Quota? {
  rules = section.rules
  Quota {
    name: rules.name,
    slots: (try rules.slots).size,
    length: run_length(section, shape),
    copies: rules.copies,
    min_copies: rules.min_copies else rules.copies,
  }
}

// Returns how many blocks one copy and its spares fill.
fn run_length(section: Section, shape: Chip) -> Int {
  shape.blocks_for(section.content.size) + section.rules.spares
}

fn invalid(section: Section, problem: LogLine) -> InvalidImage {
  InvalidImage { reason: "section {section.rules.name} {problem}" }
}

fn check_section(section: Section, shape: Chip) fails InvalidImage {
  rules = section.rules
  starts = rules.slots else {
    if rules.min_copies is not none { fail invalid(section, "has min_copies but no slots") }
    return
  }

  if not rules.unbroken { fail invalid(section, "has slots but isn't unbroken") }
  if not rules.starts.is_empty() { fail invalid(section, "has both slots and starts") }
  if starts.size < rules.copies { fail invalid(section, "has fewer slots than copies") }
  if rules.min_copies is some(fewest) and not 1 <= fewest <= rules.copies {
    fail invalid(section, "needs a min_copies from 1 to {rules.copies}")
  }

  for start in starts {
    if not 0 <= start <= shape.blocks - run_length(section, shape) {
      fail invalid(section, "has a slot at {start} that isn't within the chip")
    }
  }
}

fn check_overlaps(sections: [Section], shape: Chip) fails InvalidImage {
  // For each block, the section that has a slot there, or a fixed start that binds it.
  var owners = List<Size?>.filled(shape.blocks, none)
  for at, section in sections {
    length = if section.rules.unbroken { run_length(section, shape) } else { 1 }
    for start in section.rules.starts {
      // The planner reports fixed starts that pass the chip's end or overlap each other.
      for block in start..min(start + length, shape.blocks) { owners[block] = at }
    }
  }

  for at, section in sections {
    starts = section.rules.slots else continue
    for start in starts {
      for block in start..start + run_length(section, shape) {
        if owners[block] is some(owner) {
          other = sections[owner].rules
          what: LogLine = if other.slots is none { "a fixed start" } else { "a slot" }
          fail invalid(section, "has a slot at {start} that overlaps {what} of {other.name}")
        }

        owners[block] = at
      }
    }
  }
}

// ## On a board

// Whether the piece is a slot that has this block.
pub fn has_block(piece: Piece, block: Int) -> Bool {
  piece.role is :slot(_)
    and piece.need.start is some(start)
    and start <= block < start + piece.need.size()
}

// Returns the bad blocks that the planner has to avoid, which are those outside the slots.
pub fn bad_outside(pieces: [Piece], is_bad: [Bool]) -> List<Bool> {
  var outside = copy is_bad
  for piece in pieces {
    if piece.role is :slot(_) and piece.need.start is some(start) {
      for block in start..start + piece.need.size() { outside[block] = false }
    }
  }

  outside
}

fn is_good(slot: Piece, is_bad: [Bool]) -> Bool {
  slot.need.start is some(start) and not is_bad[start..start + slot.need.size()].has(true)
}

// Returns which copy each piece holds. A section's copies go in the first of its good slots.
pub fn number_copies(pieces: [Piece], quotas: [Quota], is_bad: [Bool]) -> List<u8?> fails Misfit {
  var numbers = List<u8?>(), filled = List<u8>.filled(quotas.size, 0)
  for piece in pieces {
    match piece.role {
      :numbered(number) => numbers.push(number)
      :slot(quota) if filled[quota] < quotas[quota].copies and is_good(piece, is_bad) => {
        filled[quota] += 1
        numbers.push(filled[quota])
      }
      :slot(_) => numbers.push(none)
    }
  }

  for quota, count in filled {
    if count < quotas[quota].min_copies { fail :too_few_slots(quota, count) }
  }

  numbers
}
