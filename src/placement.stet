// Places an image on one board, revises that after a failure, and says what belongs in each block.
import ./chip { Block }
import ./image { Image, Pages, Piece }
import ./layout { Layout }
import ./layout_table
import ./planner { Misfit }
import ./slots
import ./verdict

// How an image lies on one board.
pub data Placement {
  is_bad: List<Bool>,  // all of the board's bad blocks
  layout: Layout,  // It avoids those outside the slots, and gives each slot its blocks regardless.
  copy_numbers: List<u8?>,  // which copy each piece holds, if any
}

pub fn Placement.has_same_table(self, other: Placement) -> Bool {
  @layout.places == other.layout.places and @copy_numbers == other.copy_numbers
}

// The placement is one of this image, and keeps the rules of its layout and its slots.
pub spec fn Placement.is_of(self, firmware: Image) -> Bool {
  @layout.needs == firmware.all_needs()
    and @is_bad.size == firmware.chip.blocks
    and @layout.is_avoided == slots.outside_slots(firmware.pieces, @is_bad)
    and @copy_numbers.size == firmware.pieces.size
    and slots.are_numbered(firmware.pieces, firmware.quotas, @is_bad, @copy_numbers)
    and slots.has_enough_slots(firmware.pieces, firmware.quotas, @is_bad)
}

// No layout of this image avoids these bad blocks, and the misfit gives a true reason.
pub spec fn is_ruled_out(firmware: Image, misfit: Misfit, is_bad: [Bool]) -> Bool {
  claim if result { verdict.can_explain(firmware, misfit) }

  if misfit is :too_few_slots(quota, good) {
    return slots.is_first_short(firmware.pieces, firmware.quotas, is_bad, quota, good)
  }

  outside = slots.outside_slots(firmware.pieces, is_bad)
  planner.has_no_layout(firmware.all_needs(), outside)
    and planner.is_true(misfit, firmware.all_needs(), outside)
}

pub fn lay_out(firmware: Image, is_bad: [Bool]) -> Placement fails Misfit {
  proved require is_bad.size == firmware.chip.blocks
  claim if succeeds { result.is_of(firmware) and result.is_bad == is_bad }
  claim if fails misfit { is_ruled_out(firmware, misfit, is_bad) }

  copy_numbers = slots.number_copies(firmware.pieces, firmware.quotas, is_bad)
  planned = planner.lay_out(firmware.needs(), slots.bad_outside(firmware.pieces, is_bad))
  Placement { is_bad, copy_numbers, layout: planned }
}

// Returns a placement without the block that failed.
pub fn revise(firmware: Image, before: Placement, failed: Block) -> Placement fails Misfit {
  proved require before.is_of(firmware) and failed < firmware.chip.blocks
  claim never panics
  claim terminates
  spec now_bad = before.is_bad.with_item_at(failed, true)
  claim if succeeds { result.is_of(firmware) and result.is_bad == now_bad }
  claim if fails misfit { is_ruled_out(firmware, misfit, now_bad) }

  // A failure in a slot moves nothing outside the slots, and a copy leaves only a slot that fails.
  claim if succeeds and slots.is_in_slot(firmware.pieces, failed) { result.layout == before.layout }
  claim if succeeds {
    every at, piece in firmware.pieces {
      if before.copy_numbers[at] is not none and not slots.has_block(piece, failed) {
        result.copy_numbers[at] is not none
      }
    }
  }

  var is_bad = copy before.is_bad
  is_bad[failed] = true
  if not firmware.quotas.is_empty()
      and firmware.pieces.any(piece => slots.has_block(piece, failed)) {
    copy_numbers = slots.number_copies(firmware.pieces, firmware.quotas, is_bad)
    return Placement { is_bad, copy_numbers, layout: copy before.layout }
  }

  proof slots.other_failures_change_nothing(
    firmware.pieces, firmware.quotas, before.is_bad, before.copy_numbers, failed,
  )
  Placement {
    is_bad,
    copy_numbers: copy before.copy_numbers,
    layout: planner.revise(before.layout, failed),
  }
}

// ## What belongs in the blocks

// These blocks hold the table that says where `placed` has each copy.
pub spec fn is_table(firmware: Image, blocks: [Pages], placed: Placement) -> Bool {
  places = placed.layout.places
  places.size == firmware.pieces.size + 1
    and image.holds(
      blocks,
      layout_table.table_bytes(
        firmware.pieces,
        places[..firmware.pieces.size],
        placed.copy_numbers,
      ),
      firmware.chip,
    )
}

// Returns the pages that belong in each piece's blocks, from its first. A block has to be blank
// after its pages, and the blocks past the end of a piece's list are left alone.
pub fn contents(firmware: Image, placed: Placement) -> List<List<Pages>> {
  proved require placed.is_of(firmware)
  claim never panics
  claim result.size == firmware.pieces.size + 1
    and every blocks in result { image.pages_fit_in_blocks(blocks, firmware.chip) }
  claim is_table(firmware, result[firmware.pieces.size], placed)
  claim every at, piece in firmware.pieces {
    is_filled(piece, result[at], placed.copy_numbers[at], placed.is_bad)
  }

  claim every piece, blocks in placed.layout.places {
    result[piece].size <= blocks.size
      and every at in 0..result[piece].size { placed.is_bad.get(blocks[at]) == false }
  }

  places = placed.layout.places
  proof planner.layout_has_room(placed.layout.needs, placed.layout.is_avoided, places)
  proof slots.table_fits(firmware.pieces, firmware.quotas, placed.is_bad, placed.copy_numbers)
  proof copies_avoid_bad_blocks(firmware, placed)
  proof no_copy_is_missing(firmware, placed)
  encoded =
    layout_table.encode(firmware.pieces, places[..firmware.pieces.size], placed.copy_numbers)
  List.filled_by(
    firmware.pieces.size,
    at => piece_contents(firmware.pieces[at], placed.copy_numbers[at], placed.is_bad),
  ) + [image.cut(encoded, firmware.chip)]
}

// A copy has its section's pages, and then blank spares. An empty slot has just a blank first
// block, unless that's bad.
pub spec fn is_filled(piece: Piece, blocks: [Pages], copy_number: u8?, is_bad: [Bool]) -> Bool {
  is_first_good = piece.need.start is some(first) and is_bad.get(first) == false
  blocks.size == (if copy_number is none { Int(is_first_good) } else { piece.need.size() })
    and every at, pages in blocks {
      if copy_number is not none and at < piece.blocks.size {
        pages == piece.blocks[at]
      } else {
        pages.value.size == 0
      }
    }
}

fn piece_contents(piece: Piece, copy_number: u8?, is_bad: [Bool]) -> List<Pages> {
  proved require piece.blocks.size == piece.need.content
  proved require if copy_number is none and piece.need.start is some(start) { start < is_bad.size }
  claim never panics
  claim is_filled(piece, result, copy_number, is_bad)

  blank: Pages = Frozen.of([])
  if copy_number is not none { return piece.blocks + List.filled(piece.need.spares, blank) }

  // The ROM mustn't find older firmware, or an abandoned copy, in an empty slot.
  if piece.need.start is some(first) and not is_bad[first] { [blank] } else { [] }
}

// ## What follows for every placement

// No piece has a block of a slot but that slot itself, and nor does the table.
pub proof fn nothing_else_is_in_a_slot(firmware: Image, placed: Placement) {
  require placed.is_of(firmware)
  claim every slot, piece in firmware.pieces {
    every other, blocks in placed.layout.places {
      every block in blocks {
        if slots.has_block(piece, block) { other == slot }
      }
    }
  }

  prove every slot, piece in firmware.pieces {
    every block: Block {
      if slots.has_block(piece, block) and piece.need.start is some(start) {
        placed.layout.places[slot][block - start] == block
      }
    }
  }
}

// Only an empty slot may have a bad block.
pub proof fn copies_avoid_bad_blocks(firmware: Image, placed: Placement) {
  require placed.is_of(firmware)
  claim every piece, blocks in placed.layout.places {
    placed.copy_numbers.get(piece) is some(none) or layout.avoids(placed.is_bad, blocks)
  }

  nothing_else_is_in_a_slot(firmware, placed)
}

// A board has every copy of a section without slots. Of one with slots, it has as many as its good
// slots allow, up to `copies`, and never fewer than `min_copies`.
pub proof fn no_copy_is_missing(firmware: Image, placed: Placement) {
  require placed.is_of(firmware)
  claim every at, piece in firmware.pieces {
    if piece.role is :numbered(number) { placed.copy_numbers[at] == number }
  }

  claim every at, quota in firmware.quotas {
    quota.min_copies
      <= slots.copies_held(firmware.pieces, placed.copy_numbers, at)
      == min(slots.good_slots(firmware.pieces, at, placed.is_bad), quota.copies)
  } by {
    slots.good_slots_are_filled(
      firmware.pieces, firmware.quotas, placed.is_bad, placed.copy_numbers, at,
      firmware.pieces.size,
    )
  }
}
