// Fits unbroken runs into the gaps of a chip. This is bin packing, where taking the first gap that
// fits would reject boards that could be used, so the search is exact.
part proofs/packing

// The search takes time and memory in proportion to 2 to the power of the number of runs.
pub const max_runs = 17

pub spec fn is_gap(is_free: [Bool], start: Int, length: Int) -> Bool {
  0 <= start <= start + length <= is_free.size
    and every block in start..start + length { is_free[block] }
}

// With these first blocks, the runs cover only free blocks, and no two overlap.
pub spec fn is_packing(is_free: [Bool], lengths: [Size], starts: [Size]) -> Bool {
  starts.size == lengths.size
    and (every run, start in starts { is_gap(is_free, start, lengths[run]) })
    and every run, start in starts {
      every other, other_start in starts {
        run == other or start + lengths[run] <= other_start or other_start + lengths[other] <= start
      }
    }
}

// Returns a first block for each of the `lengths`, or none if there's no way to pack them.
pub fn pack(is_free: [Bool], lengths: [Size]) -> List<Size>? {
  require lengths.size <= max_runs, lengths.all(length => length > 0)
  claim never panics
  claim terminates
  claim if result is some(found) { is_packing(is_free, lengths, found) }
  claim if result is none {
    every tried: List<Size> { not is_packing(is_free, lengths, tried) }
  }

  // Runs are placed from left to right, each as early as it can go. So all that matters about a
  // subset of the runs is how early it can end, and which run is its last when it does.
  ends = lengths.map(length => earliest_ends(is_free, length))
  never_ends = is_free.size + 1
  (best_end, last_run) = search(ends, never_ends)

  var left = (1 << lengths.size) - 1, starts = List<Size>.filled(lengths.size, 0)
  proof count_subsets(lengths.size)
  if best_end[left] == never_ends {
    prove every tried: List<Size> { not is_packing(is_free, lengths, tried) } by {
      if is_packing(is_free, lengths, tried) {
        ends_in_time(is_free, lengths, tried, ends, best_end, left, is_free.size)
      }
    }

    return none
  }

  while left != 0 {
    invariant 0 <= left < best_end.size and best_end[left] != never_ends
    invariant is_packed_after(is_free, lengths, starts, left, best_end[left])
    decreases left

    run = Int(last_run[left])
    proof remove_run(left, run)
    starts[run] = best_end[left] - lengths[run]
    left ^= 1 << run
  }

  starts
}

// Returns the earliest end and the last run of each subset, whose bits say which runs it has.
fn search(ends: [List<Int>], never_ends: Int) -> (List<Int>, List<u8>) {
  proved require ends.size <= max_runs and never_ends > 0 and are_positions(ends, never_ends)
  claim never panics
  claim terminates
  claim result.0.size == 1 << ends.size
  claim is_reached(ends, never_ends, result.0, result.1, result.0.size)
  claim is_least(ends, never_ends, result.0, result.0.size, 0)

  subsets = 1 << ends.size
  var best_end = List.filled(subsets, never_ends), last_run = List.filled(subsets, u8(0))
  best_end[0] = 0
  for subset in 0..subsets {
    // Each end can be reached, and no smaller subset leads to an earlier one.
    invariant best_end.size == subsets and is_reached(ends, never_ends, best_end, last_run, subset)
    invariant is_least(ends, never_ends, best_end, subset, 0)

    from = best_end[subset]
    if from == never_ends { continue }
    for run in 0..ends.size {
      invariant best_end.size == subsets and best_end[subset] == from
      invariant is_least(ends, never_ends, best_end, subset, run)

      larger = subset | (1 << run)
      proof add_run(subset, run, ends.size)
      if larger != subset and ends[run][from] < best_end[larger] {
        best_end[larger] = ends[run][from]
        last_run[larger] = u8(run)
      }
    }
  }

  (best_end, last_run)
}

// For each position, returns where the first free run of `length` blocks from there on ends. If
// there's none, that's one past the end of the chip.
fn earliest_ends(is_free: [Bool], length: Size) -> List<Int> {
  proved require length > 0
  claim never panics
  claim are_earliest(is_free, length, result, 0)

  var ends = List.filled(is_free.size + 1, is_free.size + 1), gap = 0
  for block in reverse 0..is_free.size {
    invariant is_gap(is_free, block, gap) and is_free.get(block + gap) != true

    gap = if is_free[block] { gap + 1 } else { 0 }
    ends[block] = if gap >= length { block + length } else { ends[block + 1] }
  }

  ends
}

pub fn longest_gap(is_free: [Bool]) -> Size {
  claim never panics
  claim every start in 0..is_free.size { not is_gap(is_free, start, result + 1) }

  var longest = 0, gap = 0
  for block, free in is_free {
    invariant 0 <= gap <= longest <= block and is_free.get(block - gap - 1) != true

    gap = if free { gap + 1 } else { 0 }
    longest = max(longest, gap)
  }

  longest
}
