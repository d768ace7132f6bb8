// Why the planner finds a layout whenever there is one.
part of planner

// ## Counting blocks

spec fn total_size(lists: [List<Block>]) -> Int { lists.sum(blocks => blocks.size) }

// Free blocks that are all different are no more than the free blocks that there are.
proof fn apart_blocks_are_few(is_free: [Bool], lists: [List<Block>]) {
  require shares_no_block(lists)
  require every blocks in lists {
    every block in blocks { is_free.get(block) == true }
  }

  claim total_size(lists) <= is_free.count(free => free)
  decreases (lists.size, total_size(lists))

  blocks = lists.last() else return
  at = lists.size - 1
  if blocks.last() is some(block) {
    fewer = lists.with_item_at(at, blocks[..blocks.size - 1])
    apart_blocks_are_few(is_free.with_item_at(block, false), fewer)
  } else {
    apart_blocks_are_few(is_free, lists[..at])
  }
}

// Lists that have every free block have at least that many items.
proof fn covering_blocks_are_many(is_free: [Bool], lists: [List<Block>]) {
  require every block, free in is_free {
    if free {
      any blocks in lists {
        any each in blocks { each == block }
      }
    }
  }

  claim is_free.count(free => free) <= total_size(lists)
  decreases (lists.size, total_size(lists))

  blocks = lists.last() else return
  at = lists.size - 1
  if blocks.last() is some(block) {
    fewer = lists.with_item_at(at, blocks[..blocks.size - 1])
    covering_blocks_are_many(
      if block < is_free.size { is_free.with_item_at(block, false) } else { is_free },
      fewer,
    )
  } else {
    covering_blocks_are_many(is_free, lists[..at])
  }
}

pub proof fn layout_has_room(needs: [Need], is_bad: [Bool], places: [List<Block>]) {
  require is_layout(needs, is_bad, places)
  claim needs.sum(need => need.size()) <= is_bad.count(bad => not bad)

  apart_blocks_are_few(is_bad.map(bad => not bad), places)
}

proof fn too_few_is_final(needs: [Need], is_bad: [Bool]) {
  require needs.sum(need => need.size()) > is_bad.count(bad => not bad)
  claim has_no_layout(needs, is_bad)

  prove every places: List<List<Block>> { not is_layout(needs, is_bad, places) } by {
    if is_layout(needs, is_bad, places) { layout_has_room(needs, is_bad, places) }
  }
}

// ## The layout that's being revised

spec fn are_below(places: [List<Block>], block_count: Int) -> Bool {
  every blocks in places {
    every block in blocks { block < block_count }
  }
}

// Each piece had blocks that met its need, or had none.
spec fn is_previous(places: [List<Block>], needs: [Need], block_count: Int) -> Bool {
  places.size == needs.size
    and (every piece, blocks in places { blocks.size == 0 or meets(needs[piece], blocks) })
    and are_below(places, block_count)
    and shares_no_block(places)
}

// The bad blocks are taken, and so are those of every piece but two.
spec fn takes_others(
  is_taken: [Bool],
  is_bad: [Bool],
  places: [List<Block>],
  first: Int,
  second: Int,
) -> Bool {
  is_taken.size == is_bad.size
    and (every block, bad in is_bad {
      if bad { is_taken[block] }
    })
    and every piece, blocks in places {
      piece == first or piece == second or every block in blocks { is_taken.get(block) == true }
    }
}

// ## Fixed starts

// The pieces before `end_piece` have their fixed blocks, and it has `end_at` of its own.
spec fn Draft.has_fixed(self, needs: [Need], end_piece: Int, end_at: Int) -> Bool {
  @places.size == needs.size
    and (every piece, blocks in @places {
      blocks.size
        == if piece < end_piece {
          fixed_size(needs[piece])
        } else if piece == end_piece {
          end_at
        } else {
          0
        }
    })
    and every piece, blocks in @places {
      every at, block in blocks { needs[piece].start is some(start) and block == start + at }
    }
}

// The blocks that `places` has beyond the draft's are still free.
spec fn Draft.allows(self, places: [List<Block>]) -> Bool {
  places.size == @places.size and every piece, blocks in places {
    every at, block in blocks { at < @places[piece].size or @is_free.get(block) == true }
  }
}

spec fn Draft.rules_out_nothing(self, needs: [Need]) -> Bool {
  every places: List<List<Block>> {
    if is_layout(needs, @is_bad, places) { @allows(places) }
  }
}

// Every layout has the piece's next fixed block in the same place, so it's free if there's a
// layout.
proof fn fixed_block_is_forced(draft: Draft, needs: [Need], piece: Int, at: Int) {
  require 0 <= piece < needs.size, 0 <= at < fixed_size(needs[piece])
  require draft.has_fixed(needs, piece, at), draft.rules_out_nothing(needs)
  claim every places: List<List<Block>> {
    if is_layout(needs, draft.is_bad, places) {
      needs[piece].start is some(start)
        and places[piece][at] == start + at
        and draft.is_free.get(start + at) == true
    }
  }
}

// ## Unbroken runs

spec fn lengths_of(runs: [Run]) -> [Size] { runs.map(run => run.length) }

spec fn can_pack(is_free: [Bool], runs: [Run]) -> Bool {
  any starts: List<Size> { is_packing(is_free, lengths_of(runs), starts) }
}

spec fn has_piece(runs: [Run], piece: Int) -> Bool {
  any run in runs { run.piece == piece }
}

// Each run stands for a different piece.
spec fn are_runs(runs: [Run], needs: [Need], block_count: Int) -> Bool {
  runs.all_distinct(run => run.piece) and every run in runs {
    run.piece < needs.size
      and is_movable_run(needs[run.piece])
      and run.length == needs[run.piece].size()
      and (if run.previous is some(start) { start + run.length <= block_count })
  }
}

// Any further blocks, up to its size, would meet the piece's need.
spec fn is_begun(need: Need, blocks: [Block]) -> Bool {
  blocks.size <= need.size()
    and (if need.start is some(start) { blocks.get(0) == start })
    and (if need.is_unbroken and need.size() > 1 { meets(need, blocks) })
}

// These runs have no blocks yet, and every other piece has those that can't go just anywhere.
spec fn Draft.awaits(self, runs: [Run], needs: [Need]) -> Bool {
  @places.size == needs.size
    and runs.size <= packing.max_runs
    and are_runs(runs, needs, @is_free.size)
    and (every run in runs { @places[run.piece].size == 0 })
    and every piece, blocks in @places { is_begun(needs[piece], blocks) or has_piece(runs, piece) }
}

// The piece has been given `length` blocks from `start` on, and nothing else has changed.
spec fn has_given(before: Draft, after: Draft, piece: Int, start: Int, length: Int) -> Bool {
  after.is_bad == before.is_bad
    and is_taken(before.is_free, after.is_free, start, length)
    and after.places.size == before.places.size
    and 0 <= piece < after.places.size
    and (every other, blocks in after.places { other == piece or blocks == before.places[other] })
    and after.places[piece].size == length
    and every at, block in after.places[piece] { block == start + at }
}

spec fn is_taken(before: [Bool], after: [Bool], start: Int, length: Int) -> Bool {
  after.size == before.size and every block, free in after {
    free == (before[block] and not start <= block < start + length)
  }
}

spec fn is_without(runs: [Run], run: Run, others: [Run]) -> Bool {
  others.size < runs.size
    and others.all_distinct(other => other.piece)
    and (every other in others { other.piece != run.piece and runs.has(other) })
    and every other in runs { other.piece == run.piece or others.has(other) }
}

proof fn others_still_wait(
  before: Draft,
  after: Draft,
  needs: [Need],
  runs: [Run],
  run: Run,
  start: Int,
  others: [Run],
) {
  require before.awaits(runs, needs), runs.has(run), is_without(runs, run, others)
  require has_given(before, after, run.piece, start, run.length)
  claim after.awaits(others, needs)
}

proof fn others_still_pack(before: [Bool], after: [Bool], runs: [Run], starts: List<Size>) {
  require 0 < runs.size <= packing.max_runs, is_packing(before, lengths_of(runs), starts)
  require is_taken(before, after, starts[0], runs[0].length)
  claim can_pack(after, runs[1..])

  prove is_packing(after, lengths_of(runs[1..]), starts[1..])
}

// The first blocks that a layout gives the runs are a packing of them around the fixed blocks.
proof fn layouts_pack_runs(draft: Draft, needs: [Need], runs: [Run]) {
  require draft.awaits(runs, needs), draft.rules_out_nothing(needs)
  claim can_pack(draft.is_free, runs) or has_no_layout(needs, draft.is_bad)

  prove every places: List<List<Block>> {
    if is_layout(needs, draft.is_bad, places) { can_pack(draft.is_free, runs) }
  } by {
    layout_packs_runs(draft, needs, runs, places)
  }
}

proof fn layout_packs_runs(draft: Draft, needs: [Need], runs: [Run], places: [List<Block>]) {
  require draft.awaits(runs, needs), is_layout(needs, draft.is_bad, places), draft.allows(places)
  claim can_pack(draft.is_free, runs)

  starts = runs.map(run => Size(places[run.piece][0]))
  prove every at, run in runs {
    every block in starts[at]..starts[at] + run.length {
      places[run.piece][block - starts[at]] == block and draft.is_free.get(block) == true
    }
  }
}

// ## Blocks that may go anywhere

spec fn Draft.is_full_before(self, end: Int, needs: [Need]) -> Bool {
  every piece, blocks in @places {
    if piece < end { needs.get(piece)?.size() == blocks.size }
  }
}

// A block that's marked in `stays` is free just when it's still due to go where it was before.
spec fn Draft.sets_aside(self, stays: [Bool], previous: [List<Block>]) -> Bool {
  stays.size == @is_free.size
    and previous.size == @places.size
    and every block, is_marked in stays {
      if is_marked { @is_free[block] == @is_due(block, previous) }
    }
}

spec fn Draft.is_due(self, block: Int, previous: [List<Block>]) -> Bool {
  any piece, blocks in previous {
    any at, each in blocks {
      each == block and piece < @places.size and at >= @places[piece].size
    }
  }
}

spec fn Draft.has_none_before(self, end: Int, stays: [Bool]) -> Bool {
  end >= 0 and every block, free in @is_free {
    if free and block < end { stays.get(block) == true }
  }
}

// There are as many free blocks as the pieces lack, and the piece's next one has none set aside.
proof fn some_block_is_left(
  draft: Draft,
  needs: [Need],
  stays: [Bool],
  previous: [List<Block>],
  piece: Int,
) {
  require draft.awaits([], needs), is_previous(previous, needs, stays.size)
  require draft.sets_aside(stays, previous)
  require needs.sum(need => need.size()) <= draft.is_bad.count(bad => not bad)
  require 0 <= piece < needs.size, draft.places[piece].size < needs[piece].size()
  require if previous[piece].get(draft.places[piece].size) is some(was) { not stays[was] }
  claim not draft.has_none_before(stays.size, stays)

  if not draft.has_none_before(stays.size, stays) { return }
  due = range_list(0, needs.size).map(each => {
    given = draft.places[each].size + if each == piece { 1 } else { 0 }
    previous[each][min(given, previous[each].size)..]
  })

  covering_blocks_are_many(draft.is_free, due)
  sizes_add_up(due, draft.places, needs, piece)
}

proof fn sizes_add_up(due: [List<Block>], given: [List<Block>], needs: [Need], short: Int) {
  require due.size == given.size == needs.size
  require every piece, need in needs {
    due[piece].size + given[piece].size + Int(piece == short) <= need.size()
  }

  claim total_size(due) + total_size(given) + Int(0 <= short < needs.size)
    <= needs.sum(need => need.size())

  last = needs.size - 1
  if last >= 0 {
    sizes_add_up(due[..last], given[..last], needs[..last], short)
  }
}
