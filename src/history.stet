// Works out a board's layout from the two lists in its greeting. The server keeps no layout, so
// this is what lets a download resume, even after a restart.
import tasks
import server/listener
import ./chip { Block, Chip }
import ./image { Image }
import ./placement { Placement }
import ./planner { Misfit }

// Returns the layout that the board's last connection had.
pub fn latest_layout(firmware: Image, bad: [Block], retired: [Block]) -> Placement {
  proved require every block in bad + retired { block < firmware.chip.blocks }
  spec is_bad = marks(bad + retired, firmware.chip)
  claim if succeeds { result.is_of(firmware) and result.is_bad == is_bad }
  claim if fails Misfit(misfit) { placement.is_ruled_out(firmware, misfit, is_bad) }
  claim if succeeds and layout_after(firmware, bad, retired) is some(earlier) { result == earlier }

  // A replay stops at the first failure that's one too many, so its reason may be out of date.
  replay(firmware, bad, retired) catch Misfit(_) {
    placement.lay_out(firmware, marked(bad + retired, firmware.chip))
  }
}

// The layout that one unbroken download has after retiring these blocks.
pub spec fn layout_after(firmware: Image, bad: [Block], retired: [Block]) -> Placement? {
  block = retired.last() else {
    return if placement.lay_out(firmware, marks(bad, firmware.chip)) returns first {
      first
    } else {
      none
    }
  }

  before = try layout_after(firmware, bad, retired[..retired.size - 1])
  if before.is_bad.get(block) != false { return before }
  if not before.is_of(firmware) { return none }
  if placement.revise(firmware, before, block) returns revised { revised } else { none }
}

pub spec fn marks(blocks: [Block], shape: Chip) -> [Bool] {
  range_list(0, shape.blocks).map(block => any each in blocks { each == block })
}

fn marked(blocks: [Block], shape: Chip) -> List<Bool> {
  proved require every block in blocks { block < shape.blocks }
  claim result == marks(blocks, shape)

  var is_marked = List.filled(shape.blocks, false)
  for block in blocks { is_marked[block] = true }

  is_marked
}

// Going through the board's failures in their order gives the same layouts as it did before.
fn replay(firmware: Image, bad: [Block], retired: [Block]) -> Placement {
  proved require every block in bad + retired { block < firmware.chip.blocks }
  claim if succeeds {
    result.is_of(firmware) and result.is_bad == marks(bad + retired, firmware.chip)
  }

  claim if succeeds { result == layout_after(firmware, bad, retired) }
  claim if fails Misfit(_) { layout_after(firmware, bad, retired) is none }

  var placed = placement.lay_out(firmware, marked(bad, firmware.chip))
  for at, block in retired {
    invariant placed.is_of(firmware) and placed == layout_after(firmware, bad, retired[..at])
    invariant placed.is_bad == marks(bad + retired[..at], firmware.chip)

    if placed.is_bad[block] { continue }
    if not tasks.yield_now() { fail listener.EndReason.aborted }
    placed = placement.revise(firmware, placed, block)
  }

  placed
}
