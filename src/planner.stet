// Chooses the blocks for each piece of an image. The pieces with the least freedom go first: fixed
// starts, then unbroken runs, and then the rest, for which any block will do. So a layout is found
// whenever there is one.
import ./chip { Block }
import ./layout { Layout, Need }
import ./packing

// Why no layout exists. A piece is named by its position among the needs.
pub type Misfit =
  | too_few_blocks(needed: Int, good: Int)
  | fixed_block(piece: Size, block: Int, obstacle: Obstacle)
  | no_run(piece: Size, longest: Size)
  | crowded_runs(pieces: List<Size>)  // Each of them would fit without the others.

pub type Obstacle = bad | taken | missing

// A layout that's being worked out. A piece that has no blocks yet has an empty list.
type Draft { is_free: List<Bool>, places: List<List<Block>> }

data Run { piece: Size, length: Size, previous: Block? }  // `previous` is where it began before.

// Whether the piece is an unbroken run whose place the planner has to search for.
pub fn is_movable_run(need: Need) -> Bool {
  need.is_unbroken and need.start is none and need.size() > 1
}

pub fn lay_out(needs: [Need], is_bad: [Bool]) -> Layout fails Misfit {
  plan(needs, is_bad, List.filled(needs.size, []))
}

// Returns a layout without the block that failed. Other pieces move only to make room for a run.
pub fn revise(before: Layout, failed: Block) -> Layout fails Misfit {
  claim if succeeds {
    result.needs == before.needs and result.is_bad.size == before.is_bad.size
  }

  claim if succeeds {
    every block, is_now_bad in result.is_bad {
      is_now_bad == (before.is_bad[block] or block == failed)
    }
  }

  var is_bad = copy before.is_bad
  is_bad[failed] = true
  plan(before.needs, is_bad, before.places)
}

fn plan(needs: [Need], is_bad: [Bool], previous: [List<Block>]) -> Layout fails Misfit {
  claim if succeeds { result.needs == needs and result.is_bad == is_bad }

  needed = needs.sum(need => need.size())
  good = is_bad.count(bad => not bad)
  if needed > good { fail :too_few_blocks(needed, good) }

  var draft = Draft { is_free: is_bad.map(bad => not bad), places: List.filled(needs.size, []) }
  draft.place_fixed(needs, is_bad)
  draft.place_runs(needs, previous)
  draft.place_rest(needs, previous)
  Layout.checked(needs, is_bad, draft.places) else panic("the planner broke a rule of layouts")
}

fn Draft.give(edit self, piece: Size, block: Int) {
  @is_free[block] = false
  @places[piece].push(Block(block))
}

// ## Fixed starts

fn Draft.place_fixed(edit self, needs: [Need], is_bad: [Bool]) fails Misfit {
  for piece, need in needs {
    start = need.start else continue
    length = if need.is_unbroken { need.size() } else { 1 }
    for block in start..start + length {
      if block >= is_bad.size { fail :fixed_block(piece, block, :missing) }
      if is_bad[block] { fail :fixed_block(piece, block, :bad) }
      if not @is_free[block] { fail :fixed_block(piece, block, :taken) }
      @give(piece, block)
    }
  }
}

// ## Unbroken runs

fn Draft.place_runs(edit self, needs: [Need], previous: [List<Block>]) fails Misfit {
  runs = List
    .filled_by(needs.size, piece => Size(piece))
    .filter(piece => is_movable_run(needs[piece]))
    .map(piece => Run { piece, length: needs[piece].size(), previous: previous[piece].first() })
    .sorted_by(run => -run.length)

  // From here on, the waiting runs can always be packed.
  var waiting = @keep_runs(runs)
  is_loose = loose_blocks(needs, previous, @is_free.size)
  while not waiting.is_empty() {
    run = waiting[0]
    if @try_run(run, @quietest_start(run.length, is_loose), edit waiting) { continue }
    starts = pack(@is_free, waiting) else panic("the waiting runs no longer fit")
    @give_run(waiting.remove(0), starts[0])
  }
}

// Leaves runs where they were, as far as there's still room for the others. Returns those others.
fn Draft.keep_runs(edit self, runs: [Run]) -> List<Run> fails Misfit {
  // Usually every run that can stay may stay, and then only one is left to search for.
  var unmoved = copy self, waiting = List<Run>()
  for run in runs {
    if run.previous is some(start) and unmoved.has_room(start, run.length) {
      unmoved.give_run(run, start)
    } else {
      waiting.push(run)
    }
  }

  if pack(unmoved.is_free, waiting) is not none {
    self = unmoved
    return waiting
  }

  longest = packing.longest_gap(@is_free)
  if runs[0].length > longest { fail :no_run(runs[0].piece, longest) }
  if pack(@is_free, runs) is none { fail :crowded_runs(runs.map(run => run.piece)) }

  // Some have to make way. The longest come first, so they get the first chance to stay.
  waiting = copy runs
  for run in runs {
    if run.previous is some(start) { _ = @try_run(run, start, edit waiting) }
  }

  waiting
}

fn pack(is_free: [Bool], runs: [Run]) -> List<Size>? {
  packing.pack(is_free, runs.map(run => run.length))
}

fn Draft.has_room(self, start: Size, length: Size) -> Bool {
  not @is_free[start..start + length].has(false)
}

fn Draft.give_run(edit self, run: Run, start: Size) {
  for block in start..start + run.length { @give(run.piece, block) }
}

// Places a waiting run at `start`, unless that's in use or would leave no room for the others.
fn Draft.try_run(edit self, run: Run, start: Size, edit waiting: List<Run>) -> Bool {
  if not @has_room(start, run.length) { return false }
  var left_free = copy @is_free
  for block in start..start + run.length { left_free[block] = false }
  others = waiting.filter(other => other.piece != run.piece)
  if pack(left_free, others) is none { return false }

  @give_run(run, start)
  waiting = others
  true
}

// Returns the first of the free windows that would push out the fewest blocks of other pieces.
fn Draft.quietest_start(self, length: Size, is_loose: [Bool]) -> Size {
  var best: Size? = none, best_cost = length + 1, cost = 0, gap = 0
  for block, free in @is_free {
    gap = if free { gap + 1 } else { 0 }
    if is_loose[block] { cost += 1 }
    if block >= length and is_loose[block - length] { cost -= 1 }
    if gap >= length and cost < best_cost {
      best = block + 1 - length
      best_cost = cost
    }
  }

  best else panic("a waiting run no longer fits")
}

// Marks the blocks of the pieces that are placed after the runs.
fn loose_blocks(needs: [Need], places: [List<Block>], block_count: Size) -> List<Bool> {
  var is_loose = List.filled(block_count, false)
  for piece, blocks in places {
    if is_movable_run(needs[piece]) { continue }
    for block in blocks { is_loose[block] = true }
  }

  is_loose
}

// ## Blocks that may go anywhere

// `plan` has counted the blocks, so there are enough.
fn Draft.place_rest(edit self, needs: [Need], previous: [List<Block>]) {
  // The blocks that can stay are set aside first, so that one that moves can't take their place.
  var stays = List.filled(@is_free.size, false)
  for piece, blocks in previous {
    for at in @places[piece].size..blocks.size { stays[blocks[at]] = @is_free[blocks[at]] }
  }

  var next = 0
  for piece, need in needs {
    for at in @places[piece].size..need.size() {
      if previous[piece].get(at) is some(block) and stays[block] {
        @give(piece, block)
      } else {
        while stays[next] or not @is_free[next] { next += 1 }
        @give(piece, next)
      }
    }
  }
}
