import ./brute_force { can_fit }

// An x is a bad block.
fn bad_in(picture: Str) -> List<Bool> { picture.bytes.map(c => c == 'x') }

fn run_of(content: Size) -> Need { Need { content, is_unbroken: true } }

test "each kind of piece goes around the bad blocks" {
  needs: List<Need> = [
    Need { content: 2, start: 0 },
    Need { content: 2, spares: 1, is_unbroken: true },
    Need { content: 1, spares: 1 },
  ]
  expect lay_out(needs, bad_in(".x..x....x")).places == [[0, 2], [5, 6, 7], [3, 8]]
}

test "a misfit says what's in the way" {
  fixed = Need { content: 2, start: 1, is_unbroken: true }
  expect lay_out([Need { content: 2, spares: 1 }], bad_in(".x.")) fails :too_few_blocks(3, 2)
  expect lay_out([fixed], bad_in("..x.")) fails :fixed_block(0, 2, :bad)
  expect lay_out([fixed], bad_in("..")) fails :fixed_block(0, 2, :missing)
  expect lay_out([fixed, fixed], bad_in("....")) fails :fixed_block(1, 1, :taken)
  expect lay_out([fixed, run_of(3)], bad_in(".....x.")) fails :no_run(1, 2)
  expect lay_out([run_of(2), run_of(2)], bad_in("...x.")) fails :crowded_runs([0, 1])
}

// ## Revisions

// Lays the pieces out, fails one block, and returns their places before and after.
fn revised(needs: [Need], picture: Str, failed: Block) -> (List<List<Block>>, List<List<Block>>) {
  before = lay_out(needs, bad_in(picture))
  (before.places, revise(before, failed).places)
}

const files = Need { content: 2, spares: 1 }

test "a loose block moves by itself, and a failed spare is replaced" {
  before: List<List<Block>> = [[0, 1, 2], [3, 4, 5]]
  expect revised([files, files], "........", 0) == (before, [[6, 1, 2], [3, 4, 5]])
  expect revised([files, files], "........", 5) == (before, [[0, 1, 2], [3, 4, 6]])
  expect revised([files, files], "........", 7) == (before, before)
}

test "a run moves as a whole, to where it disturbs nothing" {
  expect revised([run_of(3), files], ".........", 0)
    == ([[0, 1, 2], [3, 4, 5]], [[6, 7, 8], [3, 4, 5]])
}

test "a run pushes out as few loose blocks as it can" {
  expect revised([run_of(3), files], "........", 1)
    == ([[0, 1, 2], [3, 4, 5]], [[5, 6, 7], [3, 4, 0]])
}

test "a run moves another run only if it has to" {
  needs = [run_of(3), run_of(2), run_of(2)]
  expect revised(needs, "...x..x..x...", 1)
    == ([[0, 1, 2], [4, 5], [7, 8]], [[10, 11, 12], [4, 5], [7, 8]])
  expect revised(needs, "...x...x..", 0)
    == ([[0, 1, 2], [4, 5], [8, 9]], [[4, 5, 6], [1, 2], [8, 9]])
}

test "a section doesn't give up a spare to make the image fit" {
  expect revised([files], "...", 0) fails :too_few_blocks(3, 2)
}

// ## A comparison with trying everything

type Small = Int where 1 <= it <= 3
type SmallBlock = Int where 0 <= it < 10
data SmallNeed { content: Small, has_spare: Bool, start: SmallBlock?, is_unbroken: Bool }
type SmallNeeds = List<SmallNeed> where it.size <= 4
type FewBlocks = List<SmallBlock> where it.size <= 3

fn needs_of(drawn: [SmallNeed]) -> List<Need> {
  drawn.map(need => Need {
    content: need.content,
    spares: if need.has_spare { 1 } else { 0 },
    start: need.start.map(start => Block(start)),
    is_unbroken: need.is_unbroken,
  })
}

fn ten_blocks(bad: [SmallBlock]) -> List<Bool> {
  List.filled_by(10, block => bad.any(each => each == block))
}

test "a board is rejected only if nothing fits" (drawn: SmallNeeds, bad: FewBlocks) {
  needs = needs_of(drawn)
  is_bad = ten_blocks(bad)
  _ = lay_out(needs, is_bad) catch _ {
    expect not can_fit(needs, is_bad)
    return
  }

  expect can_fit(needs, is_bad)
}

// Whether the failed block's piece could be placed again with all the others where they are.
fn can_move_alone(before: Layout, piece: Size, failed: Block) -> Bool {
  var is_used = copy before.is_avoided
  is_used[failed] = true
  for other, blocks in before.places {
    if other == piece { continue }
    for block in blocks { is_used[block] = true }
  }

  can_fit([before.needs[piece]], is_used)
}

fn expect_few_moves(before: Layout, after: Layout, failed: Block) {
  piece = before.places.find_where(blocks => blocks.has(failed)) else {
    expect after.places == before.places
    return
  }

  if not can_move_alone(before, piece, failed) { return }
  for other, blocks in before.places {
    if other == piece and before.needs[piece].is_unbroken { continue }
    for at, block in blocks { expect block == failed or after.places[other][at] == block }
  }
}

test "a revision is found whenever there is one, and moves no bystander needlessly" (
  drawn: SmallNeeds,
  failures: List<SmallBlock>,
) {
  needs = needs_of(drawn)
  var placed = lay_out(needs, ten_blocks([])) catch _ { return }
  for at, failed in failures {
    is_bad = ten_blocks(failures[..at + 1])
    after = revise(placed, failed) catch _ {
      expect not can_fit(needs, is_bad)
      return
    }

    expect after.is_avoided == is_bad
    expect_few_moves(placed, after, failed)
    placed = after
  }
}

test "every pair of failures among three runs and a loose piece is handled as well as it can be" {
  needs = [run_of(each(2, 3, 4)), run_of(3), run_of(2), Need { content: 1 }]
  for first in 0..12 {
    for second in 0..12 {
      var is_bad = List.filled(12, false), placed = lay_out(needs, is_bad)
      for failed in [Block(first), Block(second)] {
        is_bad[failed] = true
        after = revise(placed, failed) catch _ {
          expect not can_fit(needs, is_bad)
          break
        }

        expect_few_moves(placed, after, failed)
        placed = after
      }
    }
  }
}
