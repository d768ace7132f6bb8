// A slot is a run of blocks where the boot ROM looks for a copy of a section.
import ./chip { Chip }
import ./manifest { InvalidImage, Manifest, Section }

// ## In the image

// Fails unless every section's `slots` and `min_copies` are valid.
pub fn check(manifest: Manifest) fails InvalidImage {
  for section in manifest.sections { check_section(section, manifest.chip) }
  check_overlaps(manifest.sections, manifest.chip)
}

// Returns how many blocks one copy and its spares fill.
fn run_length(section: Section, shape: Chip) -> Int {
  shape.blocks_for(section.content.size) + section.rules.spares
}

fn invalid(section: Section, problem: LogLine) -> InvalidImage {
  InvalidImage { reason: "section {section.rules.name} {problem}" }
}

fn check_section(section: Section, shape: Chip) fails InvalidImage {
  rules = section.rules
  starts = rules.slots else {
    if rules.min_copies is not none { fail invalid(section, "has min_copies but no slots") }
    return
  }

  if not rules.unbroken { fail invalid(section, "has slots but isn't unbroken") }
  if not rules.starts.is_empty() { fail invalid(section, "has both slots and starts") }
  if starts.size < rules.copies { fail invalid(section, "has fewer slots than copies") }
  if rules.min_copies is some(fewest) and not 1 <= fewest <= rules.copies {
    fail invalid(section, "needs a min_copies from 1 to {rules.copies}")
  }

  for start in starts {
    if not 0 <= start <= shape.blocks - run_length(section, shape) {
      fail invalid(section, "has a slot at {start} that isn't within the chip")
    }
  }
}

fn check_overlaps(sections: [Section], shape: Chip) fails InvalidImage {
  // For each block, the section that has a slot there, or a fixed start that binds it.
  var owners = List<Size?>.filled(shape.blocks, none)
  for at, section in sections {
    length = if section.rules.unbroken { run_length(section, shape) } else { 1 }
    for start in section.rules.starts {
      // The planner reports fixed starts that pass the chip's end or overlap each other.
      for block in start..min(start + length, shape.blocks) { owners[block] = at }
    }
  }

  for at, section in sections {
    starts = section.rules.slots else continue
    for start in starts {
      for block in start..start + run_length(section, shape) {
        if owners[block] is some(owner) {
          other = sections[owner].rules
          what: LogLine = if other.slots is none { "a fixed start" } else { "a slot" }
          fail invalid(section, "has a slot at {start} that overlaps {what} of {other.name}")
        }

        owners[block] = at
      }
    }
  }
}
