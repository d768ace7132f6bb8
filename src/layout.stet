// The rules of a layout. Other modules can get a Layout only from `Layout.checked`, so a mistake in
// the planner can't reach a board.
import ./chip { Block }

// What one piece of an image asks for. A piece is a copy of a section, a slot or the layout table.
pub data Need {
  content: Size,  // how many blocks its bytes fill
  spares: Size = 0,
  start: Block? = none,
  is_unbroken: Bool = false,
  is_table: Bool = false,  // It's written again whenever anything moves, so it's cheap to move too.
} where 1 <= content <= chip.max_blocks and spares <= chip.max_blocks

pub fn Need.size(self) -> Size { @content + @spares }

// `places` has the blocks of each piece: those for its content, in order, and then its spares.
// `is_avoided` has an item for each block of the chip, and marks those that the planner was given
// as bad. A board's bad blocks inside slots aren't among them, since a slot keeps its place.
pub type Layout {
  pub readonly needs: List<Need>,
  pub readonly is_avoided: List<Bool>,
  pub readonly places: List<List<Block>>,
}
  claim @places.size == @needs.size
  claim every piece, blocks in @places { meets(@needs[piece], blocks) }
  claim every blocks in @places { avoids(@is_avoided, blocks) }
  claim shares_no_block(@places)

pub spec fn meets(need: Need, blocks: [Block]) -> Bool {
  blocks.size == need.content + need.spares
    and (if need.start is some(start) { blocks[0] == start })
    and (if need.is_unbroken {
      every at, block in blocks { block == blocks[0] + at }
    })
}

pub spec fn avoids(is_bad: [Bool], blocks: [Block]) -> Bool {
  every block in blocks { block < is_bad.size and not is_bad[block] }
}

pub spec fn shares_no_block(places: [List<Block>]) -> Bool {
  every piece, blocks in places {
    every other_piece, other_blocks in places {
      every at, block in blocks {
        every other_at, other_block in other_blocks {
          if block == other_block { piece == other_piece and at == other_at }
        }
      }
    }
  }
}

// `places` keeps all the rules of a Layout.
pub spec fn is_layout(needs: [Need], is_bad: [Bool], places: [List<Block>]) -> Bool {
  places.size == needs.size
    and (every piece, blocks in places { meets(needs[piece], blocks) })
    and (every blocks in places { avoids(is_bad, blocks) })
    and shares_no_block(places)
}

// Returns none if `places` breaks a rule.
pub fn Layout.checked(
  take needs: List<Need>,
  take is_bad: List<Bool>,
  take places: List<List<Block>>,
) -> Layout? {
  claim never panics
  claim (result is not none) == is_layout(needs, is_bad, places)
  claim if result is some(layout) {
    layout.needs == needs and layout.is_avoided == is_bad and layout.places == places
  }

  if places.size != needs.size { return none }
  for piece, blocks in places {
    if not is_met(needs[piece], blocks) { return none }
    if not blocks.all(block => is_bad.get(block) == false) { return none }
  }

  if not are_apart(places, is_bad.size) { return none }
  Layout { needs, is_avoided: is_bad, places }
}

fn is_met(need: Need, blocks: [Block]) -> Bool {
  claim result == meets(need, blocks)

  if blocks.size != need.size() { return false }
  if need.start is some(start) and blocks[0] != start { return false }
  if not need.is_unbroken { return true }
  for at, block in blocks {
    if block != blocks[0] + at { return false }
  }

  true
}

// A block has one last user, so if each use of a block is its last, no block is used twice.
fn are_apart(places: [List<Block>], block_count: Size) -> Bool {
  proved require every blocks in places {
    every block in blocks { block < block_count }
  }

  claim result == shares_no_block(places)

  var last_user = List.filled(block_count, (0, 0))
  for piece, blocks in places {
    invariant if shares_no_block(places) { are_last_users(last_user, places, piece, 0) }

    for at, block in blocks { last_user[block] = (piece, at) }
  }

  for piece, blocks in places {
    invariant are_last_users(last_user, places, piece, 0)

    for at, block in blocks {
      if last_user[block] != (piece, at) { return false }
    }
  }

  true
}

// Each use of a block that comes before `end_at` in `end_piece` is its last.
spec fn are_last_users(
  last_user: [(Int, Int)],
  places: [List<Block>],
  end_piece: Int,
  end_at: Int,
) -> Bool {
  every piece, blocks in places {
    every at, block in blocks {
      if piece < end_piece or (piece == end_piece and at < end_at) {
        last_user.get(block) == (piece, at)
      }
    }
  }
}
