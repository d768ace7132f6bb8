// Chooses the blocks for each piece of an image. The pieces with the least freedom go first: fixed
// starts, then unbroken runs, and then the rest, for which any block will do. So a layout is found
// whenever there is one.
import ./chip { Block }
import ./layout { Layout, Need }
import ./packing

// Why no layout exists. A piece is named by its position among the needs.
pub type Misfit =
  | too_few_blocks(needed: Int, good: Int)
  | fixed_block(piece: Size, block: Int, obstacle: Obstacle)
  | no_run(piece: Size, longest: Size)
  | crowded_runs(pieces: List<Size>)  // Each of them would fit without the others.

pub type Obstacle = bad | taken | missing

// A layout that's being worked out. A piece that has no blocks yet has an empty list.
type Draft { is_free: List<Bool>, places: List<List<Block>> }

// Whether the piece is an unbroken run whose place the planner has to search for.
pub fn is_movable_run(need: Need) -> Bool {
  need.is_unbroken and need.start is none and need.size() > 1
}

pub fn lay_out(needs: [Need], is_bad: [Bool]) -> Layout fails Misfit {
  needed = needs.sum(need => need.size())
  good = is_bad.count(bad => not bad)
  if needed > good { fail :too_few_blocks(needed, good) }

  var draft = Draft { is_free: is_bad.map(bad => not bad), places: List.filled(needs.size, []) }
  draft.place_fixed(needs, is_bad)
  draft.place_runs(needs)
  draft.place_rest(needs)
  Layout.checked(needs, is_bad, draft.places) else panic("the planner broke a rule of layouts")
}

fn Draft.give(edit self, piece: Size, block: Int) {
  @is_free[block] = false
  @places[piece].push(Block(block))
}

fn Draft.place_fixed(edit self, needs: [Need], is_bad: [Bool]) fails Misfit {
  for piece, need in needs {
    start = need.start else continue
    length = if need.is_unbroken { need.size() } else { 1 }
    for block in start..start + length {
      if block >= is_bad.size { fail :fixed_block(piece, block, :missing) }
      if is_bad[block] { fail :fixed_block(piece, block, :bad) }
      if not @is_free[block] { fail :fixed_block(piece, block, :taken) }
      @give(piece, block)
    }
  }
}

fn Draft.place_runs(edit self, needs: [Need]) fails Misfit {
  runs =
    List.filled_by(needs.size, piece => Size(piece)).filter(piece => is_movable_run(needs[piece]))
  longest = packing.longest_gap(@is_free)
  for piece in runs {
    if needs[piece].size() > longest { fail :no_run(piece, longest) }
  }

  lengths = runs.map(piece => needs[piece].size())
  starts = packing.pack(@is_free, lengths) else fail :crowded_runs(runs)
  for run, piece in runs {
    for block in starts[run]..starts[run] + lengths[run] { @give(piece, block) }
  }
}

// `lay_out` has counted the blocks, so there are enough.
fn Draft.place_rest(edit self, needs: [Need]) {
  var next = 0
  for piece, need in needs {
    while @places[piece].size < need.size() {
      while not @is_free[next] { next += 1 }
      @give(piece, next)
    }
  }
}
