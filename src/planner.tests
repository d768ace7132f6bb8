// An x is a bad block.
fn bad_in(picture: Str) -> List<Bool> { picture.bytes.map(c => c == 'x') }

fn run_of(content: Size) -> Need { Need { content, is_unbroken: true } }

test "each kind of piece goes around the bad blocks" {
  needs: List<Need> = [
    Need { content: 2, start: 0 },
    Need { content: 2, spares: 1, is_unbroken: true },
    Need { content: 1, spares: 1 },
  ]
  expect lay_out(needs, bad_in(".x..x....x")).places == [[0, 2], [5, 6, 7], [3, 8]]
}

test "a misfit says what's in the way" {
  fixed = Need { content: 2, start: 1, is_unbroken: true }
  expect lay_out([Need { content: 2, spares: 1 }], bad_in(".x.")) fails :too_few_blocks(3, 2)
  expect lay_out([fixed], bad_in("..x.")) fails :fixed_block(0, 2, :bad)
  expect lay_out([fixed], bad_in("..")) fails :fixed_block(0, 2, :missing)
  expect lay_out([fixed, fixed], bad_in("....")) fails :fixed_block(1, 1, :taken)
  expect lay_out([fixed, run_of(3)], bad_in(".....x.")) fails :no_run(1, 2)
  expect lay_out([run_of(2), run_of(2)], bad_in("...x.")) fails :crowded_runs([0, 1])
}

// ## A comparison with trying everything

type Small = Int where 1 <= it <= 3
type SmallBlock = Int where 0 <= it < 10
data SmallNeed { content: Small, has_spare: Bool, start: SmallBlock?, is_unbroken: Bool }
type SmallNeeds = List<SmallNeed> where it.size <= 4
type FewBlocks = List<SmallBlock> where it.size <= 3

fn needs_of(drawn: [SmallNeed]) -> List<Need> {
  drawn.map(need => Need {
    content: need.content,
    spares: if need.has_spare { 1 } else { 0 },
    start: need.start.map(start => Block(start)),
    is_unbroken: need.is_unbroken,
  })
}

fn ten_blocks(bad: [SmallBlock]) -> List<Bool> {
  List.filled_by(10, block => bad.any(each => each == block))
}

// Tries every first block for every piece. `loose` counts the blocks that may go anywhere.
fn can_fit(needs: [Need], is_used: [Bool], loose: Int = 0) -> Bool {
  need = needs.first() else return is_used.count(used => not used) >= loose
  size = need.content + need.spares
  length = if need.is_unbroken { size } else { 1 }
  for first in 0..=is_used.size - length {
    if need.start is some(start) and start != first { continue }
    if is_used[first..first + length].has(true) { continue }
    used = List.filled_by(is_used.size, block => is_used[block] or first <= block < first + length)
    if can_fit(needs[1..], used, loose + size - length) { return true }
  }

  false
}

test "a board is rejected only if nothing fits" (drawn: SmallNeeds, bad: FewBlocks) {
  needs = needs_of(drawn)
  is_bad = ten_blocks(bad)
  _ = lay_out(needs, is_bad) catch _ {
    expect not can_fit(needs, is_bad)
    return
  }

  expect can_fit(needs, is_bad)
}
