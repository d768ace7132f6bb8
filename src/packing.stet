// Fits unbroken runs into the gaps of a chip. This is bin packing, where taking the first gap that
// fits would reject boards that could be used, so the search is exact.

// The search takes time and memory in proportion to 2 to the power of the number of runs.
pub const max_runs = 17

// Returns a first block for each of the `lengths`, so that the runs are apart and cover only free
// blocks, or none if there's no way to do that.
pub fn pack(is_free: [Bool], lengths: [Size]) -> List<Size>? {
  require lengths.size <= max_runs, lengths.all(length => length > 0)

  // Runs are placed from left to right, each as early as it can go. So all that matters about a
  // subset of the runs is how early it can end, and which run is its last when it does.
  ends = lengths.map(length => earliest_ends(is_free, length))
  never_ends = is_free.size + 1
  subsets = 1 << lengths.size
  var best_end = List.filled(subsets, never_ends), last_run = List.filled(subsets, u8(0))
  best_end[0] = 0
  for subset in 0..subsets {
    from = best_end[subset]
    if from == never_ends { continue }
    for run in 0..lengths.size {
      larger = subset | (1 << run)
      if larger != subset and ends[run][from] < best_end[larger] {
        best_end[larger] = ends[run][from]
        last_run[larger] = u8(run)
      }
    }
  }

  var left = subsets - 1, starts = List<Size>.filled(lengths.size, 0)
  if best_end[left] == never_ends { return none }
  while left != 0 {
    run = Int(last_run[left])
    starts[run] = best_end[left] - lengths[run]
    left ^= 1 << run
  }

  starts
}

// For each position, returns where the first free run of `length` blocks from there on ends. If
// there's none, that's one past the end of the chip.
fn earliest_ends(is_free: [Bool], length: Size) -> List<Int> {
  var ends = List.filled(is_free.size + 1, is_free.size + 1), gap = 0
  for block in reverse 0..is_free.size {
    gap = if is_free[block] { gap + 1 } else { 0 }
    ends[block] = if gap >= length { block + length } else { ends[block + 1] }
  }

  ends
}

pub fn longest_gap(is_free: [Bool]) -> Size {
  var longest = 0, gap = 0
  for free in is_free {
    gap = if free { gap + 1 } else { 0 }
    longest = max(longest, gap)
  }

  longest
}
