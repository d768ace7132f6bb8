// Says whether a layout exists by trying every placement, with none of the planner's code.
import ./chip { Chip }
import ./layout { Need }
import ./manifest { Section }

// Tries every first block for every piece. `loose` counts the blocks that may go anywhere.
pub fn can_fit(needs: [Need], is_used: [Bool], loose: Int = 0) -> Bool {
  need = needs.first() else return is_used.count(used => not used) >= loose
  size = need.content + need.spares
  length = if need.is_unbroken { size } else { 1 }
  for first in 0..=is_used.size - length {
    if need.start is some(start) and start != first { continue }
    if is_used[first..first + length].has(true) { continue }
    used = List.filled_by(is_used.size, block => is_used[block] or first <= block < first + length)
    if can_fit(needs[1..], used, loose + size - length) { return true }
  }

  false
}

// Works from image.json's rules and PROTOCOL.md's table, and not from the pieces of an Image.
pub fn has_layout(sections: [Section], shape: Chip, bad: Set<Int>) -> Bool {
  block_size = shape.pages_per_block * shape.page_size
  var fixed = List<Need>(), runs = List<Need>(), loose = 0, table_size = 4 + 4 + 2 + 4
  for Section { rules, content } in sections {
    length = content.size.ceil_div(block_size) + rules.spares
    for at in 0..rules.copies {
      table_size += 1 + rules.name.size + 1 + 8 + 4 + 2 + 2 + 2 * length
      if at < rules.starts.size {
        fixed.push(Need { content: length, start: rules.starts[at], is_unbroken: rules.unbroken })
      } else if rules.unbroken and length > 1 {
        runs.push(Need { content: length, is_unbroken: true })
      } else {
        loose += length
      }
    }
  }

  needs = fixed + runs + [Need { content: table_size.ceil_div(block_size), is_unbroken: true }]
  if needs.sum(need => need.content) + loose > shape.blocks - bad.size { return false }
  can_fit(needs, List.filled_by(shape.blocks, block => bad.has(block)), loose)
}
