// Says whether a layout exists by trying every placement, with none of the planner's code.
import ./chip { Chip }
import ./layout { Need }
import ./manifest { Section }

// Tries every first block for every piece. `loose` counts the blocks that may go anywhere.
pub fn can_fit(needs: [Need], is_used: [Bool], loose: Int = 0) -> Bool {
  need = needs.first() else return is_used.count(used => not used) >= loose
  size = need.content + need.spares
  length = if need.is_unbroken { size } else { 1 }
  for first in 0..=is_used.size - length {
    if need.start is some(start) and start != first { continue }
    if is_used[first..first + length].has(true) { continue }
    used = List.filled_by(is_used.size, block => is_used[block] or first <= block < first + length)
    if can_fit(needs[1..], used, loose + size - length) { return true }
  }

  false
}

// Returns the blocks of each of the section's slots.
pub fn slots_of(section: Section, shape: Chip) -> List<List<Int>> {
  starts = section.rules.slots else return []
  length =
    section.content.size.ceil_div(shape.pages_per_block * shape.page_size) + section.rules.spares
  starts.map(start => List.filled_by(length, at => start + at))
}

// Returns the slots that should hold the section's copies.
pub fn filled_slots(section: Section, shape: Chip, bad: Set<Int>) -> List<List<Int>> {
  var good = slots_of(section, shape).filter(slot => not slot.any(block => bad.has(block)))
  good.truncate(section.rules.copies)
  good
}

// Works from image.json's rules and PROTOCOL.md's table, and not from the pieces of an Image.
pub fn has_layout(sections: [Section], shape: Chip, bad: Set<Int>) -> Bool {
  block_size = shape.pages_per_block * shape.page_size
  var fixed = List<Need>(), runs = List<Need>(), loose = 0, table_size = 4 + 4 + 2 + 4
  var unusable = copy bad
  for section in sections {
    Section { rules, content } = section
    if rules.slots is not none {
      if filled_slots(section, shape, bad).size < (rules.min_copies else rules.copies) {
        return false
      }

      unusable.extend(slots_of(section, shape).join([]))
    }

    length = content.size.ceil_div(block_size) + rules.spares
    for at in 0..rules.copies {
      table_size += 1 + rules.name.size + 1 + 8 + 4 + 2 + 2 + 2 * length
      if rules.slots is not none { continue }
      if at < rules.starts.size {
        fixed.push(Need { content: length, start: rules.starts[at], is_unbroken: rules.unbroken })
      } else if rules.unbroken and length > 1 {
        runs.push(Need { content: length, is_unbroken: true })
      } else {
        loose += length
      }
    }
  }

  needs = fixed + runs + [Need { content: table_size.ceil_div(block_size), is_unbroken: true }]
  if needs.sum(need => need.content) + loose > shape.blocks - unusable.size { return false }
  can_fit(needs, List.filled_by(shape.blocks, block => unusable.has(block)), loose)
}
