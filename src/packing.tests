// A dot is a free block.
fn chip_of(picture: Str) -> List<Bool> { picture.bytes.map(c => c == '.') }

fn gaps_of(sizes: [Int]) -> List<Bool> { chip_of(sizes.map(size => ".".repeat(size)).join("x")) }

// Tries every run in every gap.
fn can_pack(take gaps: List<Int>, lengths: [Size]) -> Bool {
  length = lengths.first() else return true
  for at in 0..gaps.size {
    gaps[at] -= length
    if gaps[at] >= 0 and can_pack(gaps, lengths[1..]) { return true }
    gaps[at] += length
  }

  false
}

fn expect_packed(take is_free: List<Bool>, lengths: [Size], starts: [Size]) {
  expect starts.size == lengths.size
  for run, start in starts {
    for block in start..start + lengths[run] {
      expect is_free[block]
      is_free[block] = false
    }
  }
}

expect pack(chip_of("..x..."), [3, 2]) == [3, 0]
expect pack(chip_of("..x..x.."), [3]) is none
expect pack([], []) == []
expect longest_gap(chip_of("..x...x.")) == 3
expect longest_gap(chip_of("xx")) == 0

test "runs fit where the longest run in the first gap wouldn't" {
  expect pack(chip_of("....x..."), [3, 2, 2]) == [5, 0, 2]
}

type Gap = Int where 0 <= it <= 9
type Length = Int where 1 <= it <= 5
type Gaps = List<Gap> where it.size <= 4
type Lengths = List<Length> where it.size <= 6

test "it finds a packing exactly when there is one" (gaps: Gaps, drawn: Lengths) {
  sizes = gaps.map(gap => Int(gap))
  lengths: List<Size> = drawn.map(length => Size(length))
  starts = pack(gaps_of(sizes), lengths)
  expect (starts is not none) == can_pack(sizes, lengths)
  if starts is some(found) { expect_packed(gaps_of(sizes), lengths, found) }
}

test "the most runs fill their gaps exactly" {
  lengths: List<Size> = List.filled_by(max_runs, run => Size(run + 2))
  is_free = gaps_of([41, 47, 39, 43])
  expect_packed(is_free, lengths, pack(is_free, lengths) else panic("no packing"))
  expect pack(gaps_of([41, 47, 39, 42, 1]), lengths) is none
}
