// Chooses the blocks for each piece of an image. The pieces with the least freedom go first: fixed
// starts, then unbroken runs, and then the rest, for which any block will do. So a layout is found
// whenever there is one.
part proofs/planner

import ./chip { Block }
import ./layout { Layout, Need, avoids, is_layout, meets, shares_no_block }
import ./packing { is_gap, is_packing }

// Why no layout exists. A piece is named by its position among the needs.
pub type Misfit =
  | too_few_slots(quota: Size, good: Size)  // slots.stet finds this one.
  | too_few_blocks(needed: Int, good: Int)
  | fixed_block(piece: Size, block: Int, obstacle: Obstacle)
  | no_run(piece: Size, longest: Size)
  | crowded_runs(pieces: List<Size>)  // Each of them would fit without the others.

pub type Obstacle = bad | taken | missing

// A layout that's being worked out. A piece that has no blocks yet has an empty list.
type Draft { is_free: List<Bool>, places: List<List<Block>>, is_bad: ProofOnly<List<Bool>> }
  claim @is_free.size == @is_bad.size <= chip.max_blocks
  claim every block, free in @is_free { not (free and @is_bad[block]) }
  claim every blocks in @places { avoids(@is_bad, blocks) and avoids(@is_free, blocks) }
  claim shares_no_block(@places)
  claim @is_free.count(free => free) + total_size(@places) == @is_bad.count(bad => not bad)

data Run { piece: Size, length: Size, previous: Block? }  // `previous` is where it began before.

// Whether the piece is an unbroken run whose place the planner has to search for.
pub fn is_movable_run(need: Need) -> Bool {
  need.is_unbroken and need.start is none and need.size() > 1
}

// The planner's limits, which every Image is within.
pub spec fn is_plannable(needs: [Need], is_bad: [Bool]) -> Bool {
  is_bad.size <= chip.max_blocks
    and needs.size <= 1 << 40
    and needs.count(need => is_movable_run(need)) <= packing.max_runs
}

pub spec fn has_no_layout(needs: [Need], is_bad: [Bool]) -> Bool {
  opaque
  every places: List<List<Block>> { not is_layout(needs, is_bad, places) }
}

// What the misfit says of the pieces and the chip is so.
pub spec fn is_true(misfit: Misfit, needs: [Need], is_bad: [Bool]) -> Bool {
  opaque
  match misfit {
    :too_few_slots(_, _) => false
    :too_few_blocks(needed, good) => {
      needed == needs.sum(need => need.size()) > good and good == is_bad.count(bad => not bad)
    }
    :fixed_block(piece, block, obstacle) => {
      needs.get(piece) is some(need)
        and need.start is some(start)
        and start <= block < start + fixed_size(need)
        and is_bad.get(block) == match obstacle {
          :bad => some(true)
          :taken => some(false)
          :missing => none
        }
    }
    :no_run(piece, longest) => {
      needs.get(piece) is some(need) and is_movable_run(need) and need.size() > longest
    }
    :crowded_runs(pieces) => every piece in pieces {
      piece < needs.size and is_movable_run(needs[piece])
    }
  }
}

// How many of a piece's blocks are decided by its start.
pub spec fn fixed_size(need: Need) -> Int {
  if need.start is none { 0 } else if need.is_unbroken { need.size() } else { 1 }
}

pub fn lay_out(needs: [Need], is_bad: [Bool]) -> Layout fails Misfit {
  proved require is_plannable(needs, is_bad)
  claim never panics
  claim terminates
  claim if succeeds { result.needs == needs and result.is_avoided == is_bad }
  claim if fails misfit {
    has_no_layout(needs, is_bad) and is_true(misfit, needs, is_bad)
  }

  plan(needs, is_bad, List.filled(needs.size, []))
}

// Returns a layout without the block that failed. Other pieces move only to make room for a run.
pub fn revise(before: Layout, failed: Block) -> Layout fails Misfit {
  proved require is_plannable(before.needs, before.is_avoided) and failed < before.is_avoided.size
  claim never panics
  claim terminates
  spec now_bad = before.is_avoided.with_item_at(failed, true)
  claim if succeeds {
    result.needs == before.needs and result.is_avoided == now_bad
  }

  claim if fails misfit {
    has_no_layout(before.needs, now_bad) and is_true(misfit, before.needs, now_bad)
  }

  var is_bad = copy before.is_avoided
  is_bad[failed] = true
  after = plan(before.needs, is_bad, before.places)

  // That plan may have moved another section, where moving the table would have made room.
  hit = before.places.find_where(blocks => blocks.has(failed)) else return after
  table_piece = before.needs.find_where(need => need.is_table) else return after
  if hit == table_piece or moves_only(before, after, hit, table_piece) { return after }
  move_pair(before, is_bad, hit, table_piece) else after
}

fn moves_only(before: Layout, after: Layout, first: Size, second: Size) -> Bool {
  proved require after.needs == before.needs

  for piece, blocks in before.places {
    if piece != first and piece != second and after.places[piece] != blocks { return false }
  }

  true
}

// Lays two pieces out afresh, and leaves the others where they are. Returns none if they don't fit.
fn move_pair(before: Layout, is_bad: [Bool], first: Size, second: Size) -> Layout? {
  proved require first < before.needs.size and second < before.needs.size and first != second
  proved require is_bad.size == before.is_avoided.size <= chip.max_blocks
  proved require every piece, blocks in before.places { piece == first or avoids(is_bad, blocks) }
  claim never panics
  claim terminates
  claim if result is some(after) { after.needs == before.needs and after.is_avoided == is_bad }

  var is_taken = copy is_bad
  for piece, blocks in before.places {
    invariant takes_others(is_taken, is_bad, before.places[..piece], first, second)

    if piece == first or piece == second { continue }
    for block in blocks { is_taken[block] = true }
  }

  pair = lay_out([before.needs[first], before.needs[second]], is_taken) catch _ { return none }
  var places = copy before.places
  places[first] = pair.places[0]
  places[second] = pair.places[1]
  Layout.checked(copy before.needs, is_bad, places)
    else panic("the planner broke a rule of layouts")
}

fn plan(needs: [Need], is_bad: [Bool], previous: [List<Block>]) -> Layout fails Misfit {
  proved require is_plannable(needs, is_bad) and is_previous(previous, needs, is_bad.size)
  claim never panics
  claim terminates
  claim if succeeds { result.needs == needs and result.is_avoided == is_bad }
  claim if fails misfit {
    has_no_layout(needs, is_bad) and is_true(misfit, needs, is_bad)
  }

  needed = needs.sum(need => need.size())
  good = is_bad.count(bad => not bad)
  if needed > good {
    proof too_few_is_final(needs, is_bad)
    fail :too_few_blocks(needed, good)
  }

  var draft = Draft {
    is_free: is_bad.map(bad => not bad),
    places: List.filled(needs.size, []),
    is_bad: proof_only(is_bad),
  }

  draft.place_fixed(needs, is_bad)
  draft.place_runs(needs, previous)
  draft.place_rest(needs, previous)
  Layout.checked(needs, is_bad, draft.places) else panic("the planner broke a rule of layouts")
}

fn Draft.give(edit self, piece: Size, block: Int) {
  proved require piece < @places.size and @is_free.get(block) == true
  claim never panics
  claim @is_bad == old @is_bad and @is_free == (old @is_free).with_item_at(block, false)
  claim @places == (old @places).with_item_at(piece, (old @places)[piece] + [Block(block)])

  @is_free[block] = false
  @places[piece].push(Block(block))
}

// ## Fixed starts

fn Draft.place_fixed(edit self, needs: [Need], is_bad: [Bool]) fails Misfit {
  proved require @is_bad == is_bad and @has_fixed(needs, 0, 0) and @rules_out_nothing(needs)
  claim never panics
  claim @is_bad == is_bad
  claim if succeeds {
    @has_fixed(needs, needs.size, 0) and @rules_out_nothing(needs)
  }

  claim if fails misfit {
    has_no_layout(needs, is_bad) and is_true(misfit, needs, is_bad)
  }

  for piece, need in needs {
    // Every layout has the blocks that have been given so far in the same places.
    invariant @is_bad == is_bad and @has_fixed(needs, piece, 0) and @rules_out_nothing(needs)

    start = need.start else continue
    length = if need.is_unbroken { need.size() } else { 1 }
    for block in start..start + length {
      invariant @rules_out_nothing(needs)

      proof fixed_block_is_forced(self, needs, piece, block - start)
      if block >= is_bad.size { fail :fixed_block(piece, block, :missing) }
      if is_bad[block] { fail :fixed_block(piece, block, :bad) }
      if not @is_free[block] { fail :fixed_block(piece, block, :taken) }
      @give(piece, block)
    }
  }
}

// ## Unbroken runs

fn Draft.place_runs(edit self, needs: [Need], previous: [List<Block>]) fails Misfit {
  proved require is_plannable(needs, @is_bad) and is_previous(previous, needs, @is_free.size)
  proved require @has_fixed(needs, needs.size, 0) and @rules_out_nothing(needs)
  claim never panics
  claim terminates
  claim @is_bad == old @is_bad
  claim if succeeds { @awaits([], needs) }
  claim if fails misfit {
    has_no_layout(needs, @is_bad) and is_true(misfit, needs, @is_bad)
  }

  runs = runs_of(needs, previous, proof_only(@is_free.size))
  proof layouts_pack_runs(self, needs, runs)

  // From here on, the waiting runs can always be packed.
  var waiting = @keep_runs(runs, proof_only(needs))
  is_loose = loose_blocks(needs, previous, @is_free.size)
  while not waiting.is_empty() {
    invariant @is_bad == old @is_bad and @awaits(waiting, needs) and can_pack(@is_free, waiting)
    decreases waiting.size

    run = waiting[0]
    start = @quietest_start(run.length, is_loose)
    if @try_run(run, start, edit waiting, proof_only(needs)) { continue }
    starts = pack(@is_free, waiting) else panic("the waiting runs no longer fit")
    spec before = self
    spec all_waiting = waiting
    @give_run(waiting.remove(0), starts[0])
    proof others_still_pack(before.is_free, @is_free, all_waiting, starts)
    proof others_still_wait(before, self, needs, all_waiting, run, starts[0], waiting)
  }
}

// Returns the runs that have no fixed start, the longest first.
fn runs_of(needs: [Need], previous: [List<Block>], block_count: ProofOnly<Size>) -> List<Run> {
  proved require is_previous(previous, needs, block_count)
  claim never panics
  claim result.size == needs.count(need => is_movable_run(need))
  claim are_runs(result, needs, block_count)
  claim every piece, need in needs {
    if is_movable_run(need) { has_piece(result, piece) }
  }

  var runs = List<Run>()
  for piece, need in needs {
    invariant runs.size == needs[..piece].count(each => is_movable_run(each))
    invariant are_runs(runs, needs, block_count) and every run in runs { run.piece < piece }

    if not is_movable_run(need) { continue }
    runs.push(Run { piece, length: need.size(), previous: previous[piece].first() })
  }

  runs.sorted_by(run => -run.length)
}

// Leaves runs where they were, as far as there's still room for the others. Returns those others.
fn Draft.keep_runs(edit self, runs: [Run], needs: ProofOnly<List<Need>>) -> List<Run> fails Misfit {
  proved require @awaits(runs, needs)
  claim never panics
  claim terminates
  claim @is_bad == old @is_bad
  claim if succeeds { @awaits(result, needs) and can_pack(@is_free, result) }
  claim if fails misfit {
    not can_pack(old @is_free, runs) and is_true(misfit, needs, @is_bad)
  }

  // Usually every run that can stay may stay, and then only one is left to search for.
  var unmoved = copy self, waiting = List<Run>()
  for at, run in runs {
    invariant unmoved.is_bad == @is_bad and unmoved.awaits(waiting + runs[at..], needs)

    if run.previous is some(start) and unmoved.has_room(start, run.length) {
      spec before = unmoved
      unmoved.give_run(run, start)
      proof others_still_wait(
        before,
        unmoved,
        needs,
        waiting + runs[at..],
        run,
        start,
        waiting + runs[at + 1..],
      )
    } else {
      waiting.push(run)
    }
  }

  if pack(unmoved.is_free, waiting) is not none {
    self = unmoved
    return waiting
  }

  longest = packing.longest_gap(@is_free)
  if runs[0].length > longest { fail :no_run(runs[0].piece, longest) }
  if pack(@is_free, runs) is none { fail :crowded_runs(runs.map(run => run.piece)) }

  // Some have to make way. The longest come first, so they get the first chance to stay.
  waiting = copy runs
  for at, run in runs {
    // A run stays only if that leaves room for the others.
    invariant @is_bad == old @is_bad and @awaits(waiting, needs) and can_pack(@is_free, waiting)
    invariant every later in runs[at..] { waiting.has(later) }

    if run.previous is some(start) { _ = @try_run(run, start, edit waiting, needs) }
  }

  waiting
}

fn pack(is_free: [Bool], runs: [Run]) -> List<Size>? {
  proved require runs.size <= packing.max_runs and every run in runs { run.length > 0 }
  claim never panics
  claim terminates
  claim if result is some(starts) { is_packing(is_free, lengths_of(runs), starts) }
  claim (result is not none) == can_pack(is_free, runs)

  packing.pack(is_free, runs.map(run => run.length))
}

fn Draft.has_room(self, start: Size, length: Size) -> Bool {
  proved require start + length <= @is_free.size
  claim result == is_gap(@is_free, start, length)

  not @is_free[start..start + length].has(false)
}

fn Draft.give_run(edit self, run: Run, start: Size) {
  proved require run.piece < @places.size and @places[run.piece].size == 0
  proved require is_gap(@is_free, start, run.length)
  claim never panics
  claim has_given(old self, self, run.piece, start, run.length)

  for block in start..start + run.length { @give(run.piece, block) }
}

// Places a waiting run at `start`, unless that's in use or would leave no room for the others.
fn Draft.try_run(
  edit self,
  run: Run,
  start: Size,
  edit waiting: List<Run>,
  needs: ProofOnly<List<Need>>,
) -> Bool {
  proved require @awaits(waiting, needs) and waiting.has(run)
  proved require start + run.length <= @is_free.size
  claim never panics
  claim terminates
  claim if not result { identical(self, old self) and waiting == old waiting }
  claim if result {
    @is_bad == old @is_bad
      and @awaits(waiting, needs)
      and can_pack(@is_free, waiting)
      and is_without(old waiting, run, waiting)
  }

  if not @has_room(start, run.length) { return false }
  var left_free = copy @is_free
  for block in start..start + run.length { left_free[block] = false }
  others = waiting.filter(other => other.piece != run.piece)
  if pack(left_free, others) is none { return false }

  @give_run(run, start)
  prove @is_free == left_free
  waiting = others
  true
}

// Returns the first of the free windows that would push out the fewest blocks of other pieces.
fn Draft.quietest_start(self, length: Size, is_loose: [Bool]) -> Size {
  proved require length > 0 and is_loose.size == @is_free.size
  proved require any start in 0..@is_free.size { is_gap(@is_free, start, length) }
  claim never panics
  claim result + length <= @is_free.size

  var best: Size? = none, best_cost = length + 1, cost = 0, gap = 0
  for block, free in @is_free {
    invariant 0 <= gap <= block and @is_free.get(block - gap - 1) != true
    invariant cost == is_loose[max(block - length, 0)..block].count(loose => loose)
    invariant if best is none {
      best_cost > length
        and every start in 0..block - length + 1 { not is_gap(@is_free, start, length) }
    }

    gap = if free { gap + 1 } else { 0 }
    if is_loose[block] { cost += 1 }
    if block >= length and is_loose[block - length] { cost -= 1 }
    if gap >= length and cost < best_cost {
      best = block + 1 - length
      best_cost = cost
    }
  }

  best else panic("a waiting run no longer fits")
}

// Marks the blocks of the pieces that are placed after the runs.
fn loose_blocks(needs: [Need], places: [List<Block>], block_count: Size) -> List<Bool> {
  proved require is_previous(places, needs, block_count) and block_count <= chip.max_blocks
  claim never panics
  claim result.size == block_count

  var is_loose = List.filled(block_count, false)
  for piece, blocks in places {
    if is_movable_run(needs[piece]) { continue }
    for block in blocks { is_loose[block] = true }
  }

  is_loose
}

// ## Blocks that may go anywhere

fn Draft.place_rest(edit self, needs: [Need], previous: [List<Block>]) {
  proved require @awaits([], needs) and is_previous(previous, needs, @is_free.size)
  proved require needs.sum(need => need.size()) <= @is_bad.count(bad => not bad)
  claim never panics
  claim terminates
  claim is_layout(needs, old @is_bad, @places)

  // The blocks that can stay are set aside first, so that one that moves can't take their place.
  stays = @staying_blocks(previous)
  var next = 0
  for piece, need in needs {
    invariant @sets_aside(stays, previous) and @has_none_before(next, stays)

    for at in @places[piece].size..need.size() {
      invariant @is_bad == old @is_bad and @awaits([], needs) and @is_full_before(piece, needs)
      invariant @sets_aside(stays, previous) and @has_none_before(next, stays)
      invariant @places[piece].size == at

      if previous[piece].get(at) is some(block) and stays[block] {
        @give(piece, block)
      } else {
        proof some_block_is_left(self, needs, stays, previous, piece)
        next = @first_left(stays, next)
        @give(piece, next)
      }
    }
  }
}

// Marks the free blocks that are where a piece's missing blocks were before.
fn Draft.staying_blocks(self, previous: [List<Block>]) -> List<Bool> {
  proved require previous.size == @places.size and are_below(previous, @is_free.size)
  claim never panics
  claim @sets_aside(result, previous)

  var stays = List.filled(@is_free.size, false)
  for piece, blocks in previous {
    for at in @places[piece].size..blocks.size { stays[blocks[at]] = @is_free[blocks[at]] }
  }

  stays
}

// Returns the first free block that isn't set aside. There's none before `from`.
fn Draft.first_left(self, stays: [Bool], from: Int) -> Int {
  proved require stays.size == @is_free.size and @has_none_before(from, stays)
  proved require not @has_none_before(stays.size, stays)
  claim never panics
  claim terminates
  claim @has_none_before(result, stays) and @is_free.get(result) == true and not stays[result]

  var next = from
  while stays[next] or not @is_free[next] {
    invariant @has_none_before(next, stays) and next < stays.size
    decreases stays.size - next

    next += 1
  }

  next
}
